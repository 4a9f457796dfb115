import ./claims { Verdict }
import ./samples { day, deposit, scan }

// Returns a ledger in which claim 1 offered T1 for this deposit, and got this answer.
fn after_answer(reference: Str, rma: Str, verdict: Verdict) -> Ledger {
  var books = Ledger()
  _ = books.scan(scan("T1"))
  _ = books.record_deposit(deposit(reference))
  _ = books.open_claim("key", :first, day(0), [
    Offer(books.cores["T1"], deposit(reference), day(0)),
  ])
  books.settle(1, :decided(rma, Map.of_pairs([("T1", verdict)])))
  books
}

test "a supplier's text can't add a row to a slip or a summary" {
  forged = "X\nT9"
  expect not packing_slip(after_answer(forged, forged, :accepted), 1).contains("\nT9")
  expect not claim_summary(after_answer(forged, "", :rejected(:other)), 1).contains("\nT9")
}

test "a slip says when the supplier gave no RMA number" {
  expect packing_slip(after_answer("D1", "", :accepted), 1).contains("RMA:    none given\n")
}

test "the status doesn't count down a deposit that its supplier has closed" {
  expect status(after_answer("D1", "", :rejected(:deposit_closed)), day(0))
    .contains("2027-03-31  closed by the supplier\n")
}
