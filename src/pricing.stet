// What a core is worth against a deposit.
import time
import ./parts { Condition, Deposit, Money }

table percent_refunded(condition: Condition, is_expired: Bool) -> Int {
  :sound   | false => 100
  :sound   | true  => 50
  :damaged | false => 50
  :damaged | true  => 25
}

// Returns the amount to claim today. It's rounded down, so that even a one-cent deposit is reduced.
pub fn claim_value(condition: Condition, deposit: Deposit, today: time.Date) -> Money {
  claim 0 <= result <= deposit.amount
  claim if condition is :damaged or today > deposit.return_by { result < deposit.amount }
  claim if condition is :sound and today <= deposit.return_by { result == deposit.amount }

  percent = percent_refunded(condition, deposit.is_expired(today))
  Money.units(deposit.amount.units * percent / 100)
}
