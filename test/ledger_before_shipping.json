{"cores":{"T1":{"tag":"T1","part":"ALT-1","condition":"sound","serial":1},"T2":{"tag":"T2","part":"ALT-1","condition":"damaged","serial":2},"T3":{"tag":"T3","part":"ALT-1","condition":"sound","serial":3}},"deposits":[[{"supplier":"first","reference":"D1"},{"id":{"supplier":"first","reference":"D1"},"part":"ALT-1","amount":80.00,"return_by":"2026-12-01"}],[{"supplier":"first","reference":"D2"},{"id":{"supplier":"first","reference":"D2"},"part":"ALT-1","amount":80.00,"return_by":"2026-12-02"}],[{"supplier":"first","reference":"D3"},{"id":{"supplier":"first","reference":"D3"},"part":"ALT-1","amount":80.00,"return_by":"2026-12-03"}],[{"supplier":"first","reference":"D4"},{"id":{"supplier":"first","reference":"D4"},"part":"ALT-1","amount":80.00,"return_by":"2026-12-04"}]],"interchanges":[],"claims":[{"number":1,"key":"6036a079-c54a-41fd-9dc0-cfcf52180afc","supplier":"first","date":"2026-11-02","state":{"decided":"R-1"}},{"number":2,"key":"77f2b955-ed9c-4ae0-b412-5a23fd4ddefe","supplier":"first","date":"2026-11-09","state":{"decided":"R-2"}},{"number":3,"key":"62ee7db5-57c8-4861-afb4-27ad69caff08","supplier":"first","date":"2026-11-09","state":{"decided":"R-3"}}],"lines":[{"claim_number":1,"offer":{"core":{"tag":"T1","part":"ALT-1","condition":"sound","serial":1},"deposit":{"id":{"supplier":"first","reference":"D1"},"part":"ALT-1","amount":80.00,"return_by":"2026-12-01"},"date":"2026-11-02","amount":80.00},"outcome":"accepted"},{"claim_number":1,"offer":{"core":{"tag":"T2","part":"ALT-1","condition":"damaged","serial":2},"deposit":{"id":{"supplier":"first","reference":"D2"},"part":"ALT-1","amount":80.00,"return_by":"2026-12-02"},"date":"2026-11-02","amount":40.00},"outcome":"accepted"},{"claim_number":2,"offer":{"core":{"tag":"T3","part":"ALT-1","condition":"sound","serial":3},"deposit":{"id":{"supplier":"first","reference":"D3"},"part":"ALT-1","amount":80.00,"return_by":"2026-12-03"},"date":"2026-11-09","amount":80.00},"outcome":{"rejected":"other"}},{"claim_number":3,"offer":{"core":{"tag":"T3","part":"ALT-1","condition":"sound","serial":3},"deposit":{"id":{"supplier":"first","reference":"D4"},"part":"ALT-1","amount":80.00,"return_by":"2026-12-04"},"date":"2026-11-09","amount":80.00},"outcome":"accepted"}],"core_holders":{"T1":0,"T2":1,"T3":3},"deposit_holders":[[{"supplier":"first","reference":"D1"},0],[{"supplier":"first","reference":"D2"},1],[{"supplier":"first","reference":"D4"},3]],"refused_by_first":[],"last_serial":3}
