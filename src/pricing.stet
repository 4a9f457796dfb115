// What a core is worth against a deposit.
import json { Json }
import time
import ./parts { Condition, Core, Deposit, Money }

// A core that's matched to a deposit, and the amount that's claimed for it on that date. The claims
// leave the percentages out, so that saved offers can still be read if those change.
pub type Offer {
  pub readonly core: Core,
  pub readonly deposit: Deposit,
  pub readonly date: time.Date,
  pub readonly amount: Money,
}
  claim 0 <= @amount <= @deposit.amount
  claim (@amount == @deposit.amount) == (@core.condition is :sound and @date <= @deposit.return_by)

pub Offer is Json

pub fn Offer.new(core: Core, deposit: Deposit, today: time.Date) -> Offer {
  Offer { core, deposit, date: today, amount: claim_value(core.condition, deposit, today) }
}

table percent_refunded(condition: Condition, is_expired: Bool) -> Int {
  :sound   | false => 100
  :sound   | true  => 50
  :damaged | false => 50
  :damaged | true  => 25
}

// Returns the amount to claim today. It's rounded down, so that even a one-cent deposit is reduced.
fn claim_value(condition: Condition, deposit: Deposit, today: time.Date) -> Money {
  claim 0 <= result <= deposit.amount
  claim if condition is :damaged or today > deposit.return_by { result < deposit.amount }
  claim if condition is :sound and today <= deposit.return_by { result == deposit.amount }

  percent = percent_refunded(condition, deposit.is_expired(today))
  Money.units(deposit.amount.units * percent / 100)
}
