// Values for the other modules' tests.
import time
import ./claims { Answer, KnownReason, Reason, Verdict }
import ./ledger { Ledger }
import ./parts { Code, Condition, Core, Deposit, DepositAmount, DepositId, Scan, Supplier }
import ./pricing { Offer }

// Returns the date this many days after the one on which the tests take place.
pub fn day(offset: Int) -> time.Date {
  time.Date.of(2027, 3, 1)?.plus_days(offset) else panic("the offset is small")
}

pub fn code(text: Str) -> Code { parts.read_code(text) else panic("that's a code") }

pub fn scan(tag: Str, part: Str = "ALT", condition: Condition = :sound) -> Scan {
  Scan { tag: code(tag), part: code(part), condition }
}

// Returns a core that isn't in any ledger.
pub fn core(tag: Str, part: Str = "ALT", condition: Condition = :sound) -> Core {
  Core { tag: code(tag), part: code(part), condition }
}

pub fn deposit(
  reference: Str,
  part: Str = "ALT",
  days_left: Int = 30,
  amount: DepositAmount = 80,
  supplier: Supplier = :first,
) -> Deposit {
  id = DepositId { supplier, reference }
  Deposit { id, part: code(part), amount, return_by: day(days_left) }
}

pub fn rejection(reason: Reason) -> Verdict {
  if KnownReason.of(reason) is some(known) { :rejected(known) } else { :unexplained(none) }
}

// Returns a ledger with one claim, which has the key "k1" and no answer yet. It offers the first
// supplier T1 for the first of these deposits, T2 for the next, and so on, at 80.00 each.
pub fn with_one_claim(references: [Str]) -> Ledger {
  var books = Ledger(), offers = List<Offer>()
  for at, reference in references {
    scanned = scan("T{at + 1}")
    _ = books.scan(scanned)
    _ = books.record_deposit(deposit(reference))
    offers.push(Offer(books.cores[scanned.tag], deposit(reference), day(0)))
  }

  _ = books.open_claim("k1", :first, day(0), offers)
  books
}

// Returns an answer with these verdicts for T1, T2 and so on.
pub fn decision(verdicts: [Verdict], rma: Str = "R1") -> Answer {
  var by_tag = Map<Code, Verdict>()
  for at, verdict in verdicts { by_tag[code("T{at + 1}")] = verdict }
  :decided(rma, by_tag)
}

// Returns the ledger of `with_one_claim`, once its claim has had this answer.
pub fn after_answer(references: [Str], answer: Answer) -> Ledger {
  var books = with_one_claim(references)
  books.settle(1, answer)
  books
}
