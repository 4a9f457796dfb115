// Values for the other modules' tests.
import time
import ./claims { KnownReason, Reason, Verdict }
import ./parts { Code, Condition, Core, Deposit, DepositAmount, DepositId, Scan, Supplier }

// Returns the date this many days after the one on which the tests take place.
pub fn day(offset: Int) -> time.Date {
  time.Date.of(2027, 3, 1)?.plus_days(offset) else panic("the offset is small")
}

pub fn code(text: Str) -> Code { parts.read_code(text) else panic("that's a code") }

pub fn scan(tag: Str, part: Str = "ALT", condition: Condition = :sound) -> Scan {
  Scan { tag: code(tag), part: code(part), condition }
}

// Returns a core that isn't in any ledger.
pub fn core(tag: Str, part: Str = "ALT", condition: Condition = :sound) -> Core {
  Core { tag: code(tag), part: code(part), condition }
}

pub fn deposit(
  reference: Str,
  part: Str = "ALT",
  days_left: Int = 30,
  amount: DepositAmount = 80,
  supplier: Supplier = :first,
) -> Deposit {
  id = DepositId { supplier, reference }
  Deposit { id, part: code(part), amount, return_by: day(days_left) }
}

pub fn rejection(reason: Reason) -> Verdict {
  if KnownReason.of(reason) is some(known) { :rejected(known) } else { :unexplained(none) }
}
