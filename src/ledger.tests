import ./claims { Verdict }
import ./samples { code, day, deposit, scan }

// Returns a ledger in which claim 1 offers T1 for D1 and T2 for D2, and has no answer yet.
fn with_one_claim() -> Ledger {
  var books = Ledger(), offers = List<Offer>()
  for n in 1..=2 {
    _ = books.scan(scan("T{n}"))
    _ = books.record_deposit(deposit("D{n}"))
    offers.push(Offer(books.cores[code("T{n}")], deposit("D{n}"), day(0)))
  }

  _ = books.open_claim("key", :first, day(0), offers)
  books
}

fn decision(first: Verdict, second: Verdict) -> Answer {
  :decided("RMA-1", Map.of_pairs([("T1", first), ("T2", second)]))
}

test "an unanswered claim holds its cores and deposits" {
  var books = with_one_claim()
  expect books.shelf().is_empty() and books.open_deposits().is_empty()
  expect books.discard("T1") fails :core_claimed("T1")
  expect books.record_deposit(deposit("D1", amount: 99)) fails :deposit_claimed(_)
  expect not books.record_deposit(deposit("D1")) and not books.scan(scan("T1"))
}

test "a rejected line frees its core and deposit, and an accepted one doesn't" {
  var books = with_one_claim()
  books.settle(1, decision(:accepted, :rejected(:wrong_part)))
  expect books.shelf() == [books.cores["T2"]] and books.open_deposits() == [deposit("D2")]
  expect books.lines_of(1).map(line => line.outcome) == [:accepted, :rejected(:wrong_part)]
}

test "a withdrawn claim frees everything" {
  var books = with_one_claim()
  books.settle(1, :withdrawn)
  expect books.shelf().size == 2 and books.open_deposits().size == 2
}

test "a saved ledger that breaks a rule isn't read" {
  saved = json.encode(with_one_claim())
  expect json.try_decode<Ledger>(saved) == with_one_claim()
  expect json.try_decode<Ledger>(saved.replace("sound", "damaged")) is none
  expect json.try_decode<Ledger>(saved.replace("T2", "T1")) is none
}

test "only a refusal of the core itself lets it go to the second supplier" {
  var books = with_one_claim()
  expect not books.may_offer(books.cores["T1"], :second)

  reason = each(claims.Reason.wrong_part, :deposit_closed, :other)
  books.settle(1, decision(:rejected(:core_refused), :rejected(reason)))
  expect books.may_offer(books.cores["T1"], :second)
    and not books.may_offer(books.cores["T2"], :second)
  expect not books.may_offer(Core { ..books.cores["T1"], part: "STR" }, :second)
}

test "a withdrawal isn't a refusal" {
  var books = with_one_claim()
  books.settle(1, :withdrawn)
  expect not books.may_offer(books.cores["T1"], :second)
}

test "a refusal doesn't pass to the next core with the same tag, even if it arrives late" {
  var books = with_one_claim()
  books.settle(1, decision(:rejected(:core_refused), :rejected(:wrong_part)))
  asked_about = copy books.cores["T2"]
  for tag in ["T1", "T2"] {
    books.discard(code(tag))
    expect books.scan(scan(tag))
  }

  books.record_refusal(asked_about)
  expect books.shelf().size == 2 and not books.shelf().any(core => books.may_offer(core, :second))
}

test "a ledger from before serial numbers keeps its refusals, but not for a new core" {
  t1 = `{"tag":"T1","part":"ALT","condition":"sound"}`
  saved = `{"cores":{"T1":CORE},"refused_by_first":[CORE]}`.replace("CORE", t1)
  var books = json.decode_saved<Ledger>(saved)
  expect books.may_offer(books.cores["T1"], :second)

  books.discard("T1")
  expect books.scan(scan("T1")) and not books.may_offer(books.cores["T1"], :second)
}
