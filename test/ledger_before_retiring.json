{"cores":{"T3":{"tag":"T3","part":"ALT-1","condition":"sound","serial":3},"T2":{"tag":"T2","part":"ALT-1","condition":"damaged","serial":4}},"deposits":[[{"supplier":"first","reference":"D1"},{"id":{"supplier":"first","reference":"D1"},"part":"ALT-1","amount":80.00,"return_by":"2026-12-02"}],[{"supplier":"first","reference":"D2"},{"id":{"supplier":"first","reference":"D2"},"part":"ALT-1","amount":80.00,"return_by":"2026-12-03"}],[{"supplier":"first","reference":"D3"},{"id":{"supplier":"first","reference":"D3"},"part":"ALT-1","amount":80.00,"return_by":"2026-12-04"}]],"interchanges":[],"claims":[{"number":1,"key":"07c838d1-ab66-4187-b865-5807b3525542","supplier":"first","date":"2026-11-02","state":{"decided":"R"}},{"number":2,"key":"8d56f1b4-d926-4f79-80c7-af40ea78a952","supplier":"first","date":"2026-11-02","state":{"decided":"R"}}],"lines":[{"claim_number":1,"offer":{"core":{"tag":"T1","part":"ALT-1","condition":"sound","serial":1},"deposit":{"id":{"supplier":"first","reference":"D1"},"part":"ALT-1","amount":80.00,"return_by":"2026-12-02"},"date":"2026-11-02","amount":80.00},"outcome":"accepted","pull":{"reason":"lost","is_confirmed":true},"written_off":0.00},{"claim_number":1,"offer":{"core":{"tag":"T2","part":"ALT-1","condition":"sound","serial":2},"deposit":{"id":{"supplier":"first","reference":"D2"},"part":"ALT-1","amount":80.00,"return_by":"2026-12-03"},"date":"2026-11-02","amount":80.00},"outcome":"accepted","pull":{"reason":"damaged","is_confirmed":true},"written_off":0.00},{"claim_number":1,"offer":{"core":{"tag":"T3","part":"ALT-1","condition":"sound","serial":3},"deposit":{"id":{"supplier":"first","reference":"D3"},"part":"ALT-1","amount":80.00,"return_by":"2026-12-04"},"date":"2026-11-02","amount":80.00},"outcome":"accepted","written_off":0.00},{"claim_number":2,"offer":{"core":{"tag":"T2","part":"ALT-1","condition":"damaged","serial":4},"deposit":{"id":{"supplier":"first","reference":"D1"},"part":"ALT-1","amount":80.00,"return_by":"2026-12-02"},"date":"2026-11-02","amount":40.00},"outcome":"accepted","written_off":0.00}],"core_holders":{"T3":2,"T2":3},"deposit_holders":[[{"supplier":"first","reference":"D3"},2],[{"supplier":"first","reference":"D1"},3]],"refused_by_first":[],"last_serial":4}
