import ./samples { after_answer, code, day, decision, deposit, rejection, scan, with_one_claim }

test "an unanswered claim holds its cores and deposits" {
  var books = with_one_claim(["D1", "D2"])
  expect books.shelf().is_empty() and books.open_deposits().is_empty()
  expect books.discard("T1") fails :core_claimed("T1")
  expect books.record_deposit(deposit("D1", amount: 99)) fails :deposit_claimed(_)
  expect not books.record_deposit(deposit("D1")) and not books.scan(scan("T1"))
}

test "a rejected line frees its core and deposit, and an accepted one doesn't" {
  books = after_answer(["D1", "D2"], decision([:accepted, :rejected(:wrong_part)]))
  expect books.shelf() == [books.cores["T2"]] and books.open_deposits() == [deposit("D2")]
  expect books.lines_of(1).map(line => line.outcome) == [:accepted, :rejected(:wrong_part)]
}

test "a withdrawn claim frees everything" {
  books = after_answer(["D1", "D2"], :withdrawn)
  expect books.shelf().size == 2 and books.open_deposits().size == 2
}

test "a saved ledger that breaks a rule isn't read" {
  saved = json.encode(with_one_claim(["D1", "D2"]))
  expect json.try_decode<Ledger>(saved) == with_one_claim(["D1", "D2"])
  expect json.try_decode<Ledger>(saved.replace("sound", "damaged")) is none
  expect json.try_decode<Ledger>(saved.replace("T2", "T1")) is none
}

test "an unexplained rejection is saved as older versions saved it" {
  books = after_answer(["D1", "D2"], decision([:accepted, :unexplained(none)]))
  expect json.encode(books).contains(`"outcome":{"rejected":"other"}`)
}

test "only a refusal of the core itself lets it go to the second supplier" {
  var books = with_one_claim(["D1", "D2"])
  expect not books.may_offer(books.cores["T1"], :second)

  reason = each(claims.Reason.wrong_part, :deposit_closed, :unexplained)
  books.settle(1, decision([:rejected(:core_refused), rejection(reason)]))
  expect books.may_offer(books.cores["T1"], :second)
    and not books.may_offer(books.cores["T2"], :second)
  expect not books.may_offer(Core { ..books.cores["T1"], part: "STR" }, :second)
}

test "a withdrawal isn't a refusal" {
  books = after_answer(["D1", "D2"], :withdrawn)
  expect not books.may_offer(books.cores["T1"], :second)
}

test "a refusal doesn't pass to the next core with the same tag, even if it arrives late" {
  var books =
    after_answer(["D1", "D2"], decision([:rejected(:core_refused), :rejected(:wrong_part)]))
  asked_about = copy books.cores["T2"]
  for tag in ["T1", "T2"] {
    books.discard(code(tag))
    expect books.scan(scan(tag))
  }

  books.record_refusal(asked_about)
  expect books.shelf().size == 2 and not books.shelf().any(core => books.may_offer(core, :second))
}

test "a ledger from before serial numbers keeps its refusals, but not for a new core" {
  t1 = `{"tag":"T1","part":"ALT","condition":"sound"}`
  saved = `{"cores":{"T1":CORE},"refused_by_first":[CORE]}`.replace("CORE", t1)
  var books = json.decode_saved<Ledger>(saved)
  expect books.may_offer(books.cores["T1"], :second)

  books.discard("T1")
  expect books.scan(scan("T1")) and not books.may_offer(books.cores["T1"], :second)
}

// ## Pulling

fn with_two_accepted() -> Ledger { after_answer(["D1", "D2"], decision([:accepted, :accepted])) }

test "a pulled core is off the slip at once, and is held with its deposit until it's confirmed" {
  var books = with_two_accepted()
  expect books.pull("T1", each(PullReason.all))
    == Cancellation { at: 0, supplier: :first, claim_key: "k1", tag: "T1" }
  expect books.slip_lines(1).map(line => line.offer.core.tag) == ["T2"]
  expect books.shelf().is_empty() and books.open_deposits().is_empty()
  expect books.discard("T1") fails :core_claimed("T1")
  expect books.record_deposit(deposit("D1", amount: 99)) fails :deposit_claimed(_)
  expect json.try_decode<Ledger>(json.encode(books)) == books
}

test "a confirmed pull opens the deposit, and goes by the latest reason" {
  var books = with_two_accepted()
  latest = each(PullReason.all)
  _ = books.pull("T1", each(PullReason.all))
  expect books.confirm_pull(books.pull("T1", latest).at) == latest
  expect books.open_deposits() == [deposit("D1")]
  expect books.shelf().map(core => core.as_scanned())
    == if latest is :damaged { [scan("T1", condition: :damaged)] } else { [] }
  expect json.try_decode<Ledger>(json.encode(books)) == books
}

test "a second confirmation leaves the core's next claim alone" {
  var books = with_two_accepted()
  at = books.pull("T1", :damaged).at
  _ = books.confirm_pull(at)
  _ = books.open_claim("next", :first, day(0), [Offer(books.cores["T1"], deposit("D1"), day(0))])
  before = copy books
  expect books.confirm_pull(at) == :damaged and books == before
}

test "only an accepted core that hasn't shipped can be pulled" {
  var books = with_one_claim(["D1", "D2"])
  expect books.pull("T9", :lost) fails :unknown_tag("T9")
  expect books.pull("T1", :lost) fails :not_accepted("T1")

  books.settle(1, decision([:accepted, :unexplained(none)]))
  expect books.pull("T2", :lost) fails :not_accepted("T2")

  _ = books.ship(1, none, day(0))
  expect books.pull("T1", :lost) fails :core_shipped("T1", 1)
}

test "a claim with every accepted core pulled has no slip, and can't ship" {
  var books = with_two_accepted()
  for tag in ["T1", "T2"] { _ = books.pull(code(tag), :lost) }
  expect books.slip_lines(1) fails :all_pulled
  expect books.ship(1, none, day(0)) fails :all_pulled
}

test "a saved ledger with a pull, a shipping date or a write-off that breaks a rule isn't read" {
  var books = with_two_accepted()
  _ = books.confirm_pull(books.pull("T1", :lost).at)
  _ = books.ship(1, none, day(1))
  _ = books.write_off(1, "T2", 30)
  saved = json.encode(books)
  expect json.try_decode<Ledger>(saved) == books

  (good, bad) = each(
    (`"is_confirmed":true`, `"is_confirmed":false`),
    (`"shipped":"2027-03-02"`, `"shipped":"2027-02-28"`),
    (`"shipped":"2027-03-02"`, `"shipped":null`),
    (`"written_off":30.00`, `"written_off":80.01`),
    (`"written_off":0.00`, `"written_off":1.00`),
  )
  expect json.try_decode<Ledger>(saved.replace(good, bad)) is none
}
