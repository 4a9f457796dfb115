import ./claims { Verdict }
import ./matching
import ./parts { Supplier }
import ./samples { day, deposit, scan }

// Returns a ledger in which claim 1 offered T1 for this deposit, and got this answer.
fn after_answer(reference: Str, rma: Str, verdict: Verdict) -> Ledger {
  var books = Ledger()
  _ = books.scan(scan("T1"))
  _ = books.record_deposit(deposit(reference))
  _ = books.open_claim("key", :first, day(0), [
    Offer(books.cores["T1"], deposit(reference), day(0)),
  ])
  books.settle(1, :decided(rma, Map.of_pairs([("T1", verdict)])))
  books
}

test "a supplier's text can't add a row to a slip or a summary" {
  forged = "X\nT9"
  expect not packing_slip(after_answer(forged, forged, :accepted), 1).contains("\nT9")
  verdict = Verdict.unexplained(forged)
  answer = Answer.decided("", Map.of_pairs([("T1", verdict)]))
  expect not claim_summary(after_answer(forged, "", verdict), 1, answer).contains("\nT9")
}

test "an excerpt counts characters, and not bytes" {
  expect excerpt(" ~\u{7f}\u{1f}é😀\r\n") == " ~??????"
  expect excerpt("é".repeat(59) + each("a", "ab")) == "?".repeat(59) + "a"
}

test "a slip says when the supplier gave no RMA number" {
  expect packing_slip(after_answer("D1", "", :accepted), 1).contains("RMA:    none given\n")
}

test "the status doesn't count down a deposit that its supplier has closed" {
  expect status(after_answer("D1", "", :rejected(:deposit_closed)), day(0))
    .contains("2027-03-31  closed by the supplier\n")
}

test "the status gives what the supplier decided, and then the pulls" {
  var books = after_answer("D1", "", :accepted)
  at = books.pull("T1", :lost).at
  expect status(books, day(0)).ends_with("1 of 1 accepted, for 80.00, 1 pulled, 1 unconfirmed\n")
  _ = books.confirm_pull(at)
  expect status(books, day(0)).ends_with("1 of 1 accepted, for 80.00, 1 pulled\n")
}

// A deposit is bought or corrected, a new core comes in, and its supplier gives every line a
// verdict.
data Round { supplier: Supplier, reference: Few, days_left: Few, verdict: Verdict }
type Few = Int where -1 <= it <= 1
type Rounds = List<Round> where it.size <= 12

fn add_core_for(edit books: Ledger, supplier: Supplier) {
  scanned = scan("T{books.cores.size}")
  _ = books.scan(scanned)
  if supplier is :second { books.record_refusal(books.cores[scanned.tag]) }
}

test "the status marks exactly the deposits that no new core could claim" (rounds: Rounds) {
  var books = Ledger()
  for round in rounds {
    supplier = round.supplier
    bought = deposit("D{round.reference}", days_left: round.days_left, supplier: supplier)
    _ = books.record_deposit(bought) catch _ { continue }  // It's in a live claim.
    add_core_for(edit books, supplier)
    offers = matching.propose(books, supplier, day(0))
    filed = books.open_claim("key", supplier, day(0), offers)
    books.settle(
      filed.number,
      :decided("", Map.of(offers, offer => (offer.core.tag, round.verdict))),
    )
  }

  page = status(books, day(0))
  for supplier in Supplier.all {
    for _ in 0..books.deposits.size { add_core_for(edit books, supplier) }
    claimable = matching.propose(books, supplier, day(0)).map(offer => offer.deposit.id.reference)
    unmarked =
      page.lines().filter(row => row.starts_with(supplier.name) and not row.contains("closed"))
    expect unmarked.size == claimable.size
    expect claimable.all(reference => unmarked.any(row => row.contains(" {reference} ")))
  }
}
