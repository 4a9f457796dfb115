import ./claims { Verdict }
import ./matching
import ./parts { Supplier }
import ./samples { after_answer, day, decision, deposit, scan }

test "a supplier's text can't add a row to a slip or a summary" {
  forged = "X\nT9"
  books = after_answer([forged], decision([:accepted], rma: forged))
  expect not packing_slip(books, 1).contains("\nT9")
  answer = decision([:unexplained(forged)])
  expect not claim_summary(after_answer([forged], answer), 1, answer).contains("\nT9")
}

test "an excerpt counts characters, and not bytes" {
  expect excerpt(" ~\u{7f}\u{1f}é😀\r\n") == " ~??????"
  expect excerpt("é".repeat(59) + each("a", "ab")) == "?".repeat(59) + "a"
}

test "a slip says when the supplier gave no RMA number" {
  books = after_answer(["D1"], decision([:accepted], rma: ""))
  expect packing_slip(books, 1).contains("RMA:    none given\n")
}

test "the status doesn't count down a deposit that its supplier has closed" {
  expect status(after_answer(["D1"], decision([:rejected(:deposit_closed)])), day(0))
    .contains("2027-03-31  closed by the supplier\n")
}

test "the status gives what the supplier decided, and then the pulls" {
  var books = after_answer(["D1"], decision([:accepted]))
  at = books.pull("T1", :lost).at
  expect status(books, day(0)).ends_with("1 of 1 accepted, for 80.00, 1 pulled, 1 unconfirmed\n")
  _ = books.confirm_pull(at)
  expect status(books, day(0)).ends_with("1 of 1 accepted, for 80.00, 1 pulled\n")
}

// A deposit is bought or corrected, a new core comes in, and its supplier gives every line a
// verdict.
data Round { supplier: Supplier, reference: Few, days_left: Few, verdict: Verdict }
type Few = Int where -1 <= it <= 1
type Rounds = List<Round> where it.size <= 12

fn add_core_for(edit books: Ledger, supplier: Supplier) {
  scanned = scan("T{books.cores.size}")
  _ = books.scan(scanned)
  if supplier is :second { books.record_refusal(books.cores[scanned.tag]) }
}

test "the status marks exactly the deposits that no new core could claim" (rounds: Rounds) {
  var books = Ledger()
  for round in rounds {
    supplier = round.supplier
    bought = deposit("D{round.reference}", days_left: round.days_left, supplier: supplier)
    _ = books.record_deposit(bought) catch _ { continue }  // It's in a live claim.
    add_core_for(edit books, supplier)
    offers = matching.propose(books, supplier, day(0))
    filed = books.open_claim("key", supplier, day(0), offers)
    books.settle(
      filed.number,
      :decided("", Map.of(offers, offer => (offer.core.tag, round.verdict))),
    )
  }

  page = status(books, day(0))
  for supplier in Supplier.all {
    for _ in 0..books.deposits.size { add_core_for(edit books, supplier) }
    claimable = matching.propose(books, supplier, day(0)).map(offer => offer.deposit.id.reference)
    unmarked =
      page.lines().filter(row => row.starts_with(supplier.name) and not row.contains("closed"))
    expect unmarked.size == claimable.size
    expect claimable.all(reference => unmarked.any(row => row.contains(" {reference} ")))
  }
}
