// Compares the credits that a supplier has given with those that its packing slips call for.
import time
import ./claims { Claim }
import ./ledger { Ledger }
import ./parts { Money, Supplier }
import ./reports

// A credit is due through this many days after its claim ships.
const days_to_pay = 30

// A memo may name any claim and tag, even ones that the store doesn't know. It's negative if the
// supplier takes money back.
pub data Credit { claim_key: Text, tag: Text, amount: Money }

// What's due and what's been paid for one core in one claim.
data Balance { claim_key: Text, tag: Text, expected: Money = 0, received: Money = 0 }

// The sum of the credits for one core in one claim.
spec fn sum_for(credits: [Credit], claim_key: Text, tag: Text) -> Money {
  credits.sum(credit => if credit.claim_key == claim_key and credit.tag == tag {
    credit.amount
  } else {
    0
  })
}

// The map has these sums for each core, and leaves a core out only if both are 0.
spec fn adds_up(by_core: Map<(Text, Text), Balance>, due: [Credit], received: [Credit]) -> Bool {
  every claim_key: Text {
    every tag: Text {
      if by_core.get((claim_key, tag)) is some(balance) {
        balance.claim_key == claim_key
          and balance.tag == tag
          and balance.expected == sum_for(due, claim_key, tag)
          and balance.received == sum_for(received, claim_key, tag)
      } else {
        sum_for(due, claim_key, tag) == 0 and sum_for(received, claim_key, tag) == 0
      }
    }
  }
}

// Returns a balance for each core that was accepted or credited.
fn balances(due: [Credit], received: [Credit]) -> Map<(Text, Text), Balance> {
  claim result.values().sum(balance => balance.expected) == due.sum(credit => credit.amount)
  claim result.values().sum(balance => balance.received) == received.sum(credit => credit.amount)
  claim adds_up(result, due, received)

  var by_core = Map<(Text, Text), Balance>()
  for at, credit in due {
    invariant by_core.values().sum(balance => balance.expected) == due[..at].sum(c => c.amount)
    invariant by_core.values().sum(balance => balance.received) == 0
    invariant adds_up(by_core, due[..at], [])

    edit entry = by_core.get_or_insert((credit.claim_key, credit.tag), credit.empty_balance())
    entry.expected += credit.amount
  }

  for at, credit in received {
    invariant by_core.values().sum(balance => balance.expected) == due.sum(c => c.amount)
    invariant by_core.values().sum(balance => balance.received) == received[..at].sum(c => c.amount)
    invariant adds_up(by_core, due, received[..at])

    edit entry = by_core.get_or_insert((credit.claim_key, credit.tag), credit.empty_balance())
    entry.received += credit.amount
  }

  by_core
}

fn Credit.empty_balance(self) -> Balance { Balance { claim_key: @claim_key, tag: @tag } }

data Reconciled { expected: Money, received: Money, differences: List<Balance> }

fn reconcile(due: [Credit], received: [Credit]) -> Reconciled {
  claim result.expected == due.sum(credit => credit.amount)
  claim result.received == received.sum(credit => credit.amount)

  // Every core whose credits differ by any amount is listed, with the right sums, and no other is.
  claim every claim_key: Text {
    every tag: Text {
      sum_for(due, claim_key, tag) == sum_for(received, claim_key, tag)
        or any listed in result.differences { listed.claim_key == claim_key and listed.tag == tag }
    }
  }

  claim every listed in result.differences {
    listed.expected == sum_for(due, listed.claim_key, listed.tag)
      and listed.received == sum_for(received, listed.claim_key, listed.tag)
      and listed.expected != listed.received
  }

  all = balances(due, received).values()
  Reconciled {
    expected: all.sum(balance => balance.expected),
    received: all.sum(balance => balance.received),
    differences: all.filter(balance => balance.received != balance.expected),
  }
}

fn credits_due(books: Ledger, supplier: Supplier) -> List<Credit> {
  // What's due for a core in a claim is the amount on its line, less its write-off, if this
  // supplier accepted that and the core wasn't pulled.
  claim every claim_key: Text {
    every tag: Text {
      sum_for(result, claim_key, tag) == books.lines.sum(line => {
        filed = books.claims[line.claim_number - 1]
        is_its_line =
          filed.supplier == supplier and filed.key == claim_key and line.offer.core.tag == tag
        if is_its_line and line.outcome is :accepted and line.pull is none {
          line.offer.amount - line.written_off
        } else {
          0
        }
      })
    }
  }

  books.lines
    .filter(line => line.is_on_slip() and line.offer.deposit.id.supplier == supplier)
    .map(line => Credit {
      claim_key: books.claims[line.claim_number - 1].key,
      tag: line.offer.core.tag,
      amount: line.offer.amount - line.written_off,
    })
}

fn total_written_off(books: Ledger, supplier: Supplier) -> Money {
  books.lines.sum(line => if line.offer.deposit.id.supplier == supplier {
    line.written_off
  } else {
    0
  })
}

// Gives the totals, and then each core that differs, so that an overpayment can't hide a shortfall.
pub fn comparison(books: Ledger, supplier: Supplier, received: [Credit], today: time.Date) -> Text {
  // The table has a row for each difference between what's due and what was received.
  claim before reports.section(_, _, rows, _) {
    any reconcile(due, paid) returned found {
      due == credits_due(books, supplier)
        and paid == received
        and rows.size == found.differences.size
    }
  }

  claim reports.section returned _

  found = reconcile(credits_due(books, supplier), received)
  written_off = total_written_off(books, supplier)
  var totals = "The {supplier.name} supplier: {found.expected} expected, {found.received} received"
  if written_off > 0 { totals.add(", {written_off} written off") }
  totals.add(".\n")

  by_key =
    Map.of(books.claims.filter(filed => filed.supplier == supplier), filed => (filed.key, filed))
  rows = found.differences.map(balance => balance.row(by_key.get(balance.claim_key), today))
  headings: List<Text> = ["Claim", "Tag", "Expected", "Received", "Difference", "Note"]
  totals + reports.section("Differences", headings, rows, [:right, :left, :right, :right, :right])
}

// `filed` is none if a memo names a claim that the store doesn't know.
fn Balance.row(self, filed: Claim?, today: time.Date) -> List<Text> {
  [
    if filed is some(known) { "{known.number}" } else { @claim_key },
    @tag,
    "{@expected}",
    "{@received}",
    "{@received - @expected}",
    @note(filed?.shipped, today),
  ]
}

fn Balance.note(self, shipped: time.Date?, today: time.Date) -> Text {
  if @expected == 0 { return "not expected" }
  if @received == 0 { return unpaid_note(shipped, today) }
  if @received < @expected { "short" } else { "over" }
}

fn unpaid_note(shipped: time.Date?, today: time.Date) -> Text {
  date = shipped else return "not shipped"
  due = date.plus_days(days_to_pay) else panic("a claim doesn't ship in the calendar's last month")
  if today <= due { "due by {due}" } else { "overdue" }
}
