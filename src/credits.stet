// Compares the credits that a supplier has given with those that its accepted lines call for.
import ./ledger { Ledger }
import ./parts { Money, Supplier }
import ./reports

// A memo may name any claim and tag, even ones that the store doesn't know. It's negative if the
// supplier takes money back.
pub data Credit { claim_key: Text, tag: Text, amount: Money }

// What's due and what's been paid for one core in one claim.
data Balance { claim_key: Text, tag: Text, expected: Money = 0, received: Money = 0 }

// Returns a balance for each core that was accepted or credited.
fn balances(due: [Credit], received: [Credit]) -> List<Balance> {
  claim result.sum(balance => balance.expected) == due.sum(credit => credit.amount)
  claim result.sum(balance => balance.received) == received.sum(credit => credit.amount)

  var by_core = Map<(Text, Text), Balance>()
  for at, credit in due {
    invariant by_core.values().sum(balance => balance.expected) == due[..at].sum(c => c.amount)
    invariant by_core.values().sum(balance => balance.received) == 0

    edit entry = by_core.get_or_insert((credit.claim_key, credit.tag), credit.empty_balance())
    entry.expected += credit.amount
  }

  for at, credit in received {
    invariant by_core.values().sum(balance => balance.expected) == due.sum(c => c.amount)
    invariant by_core.values().sum(balance => balance.received) == received[..at].sum(c => c.amount)

    edit entry = by_core.get_or_insert((credit.claim_key, credit.tag), credit.empty_balance())
    entry.received += credit.amount
  }

  by_core.values()
}

fn Credit.empty_balance(self) -> Balance { Balance { claim_key: @claim_key, tag: @tag } }

fn credits_due(books: Ledger, supplier: Supplier) -> List<Credit> {
  books.lines
    .filter(line => line.outcome is :accepted and line.offer.deposit.id.supplier == supplier)
    .map(line => Credit {
      claim_key: books.claims[line.claim_number - 1].key,
      tag: line.offer.core.tag,
      amount: line.offer.amount,
    })
}

// Gives the totals, and then each core that differs, so that an overpayment can't hide a shortfall.
pub fn comparison(books: Ledger, supplier: Supplier, received: [Credit]) -> Text {
  all = balances(credits_due(books, supplier), received)
  expected = all.sum(balance => balance.expected)
  paid = all.sum(balance => balance.received)
  totals = "The {supplier.name} supplier: {expected} expected, {paid} received.\n"

  numbers = Map.of(
    books.claims.filter(filed => filed.supplier == supplier),
    filed => (filed.key, filed.number),
  )
  var rows = List<List<Text>>()
  for balance in all.filter(balance => balance.received != balance.expected) {
    rows.push([
      if numbers.get(balance.claim_key) is some(number) { "{number}" } else { balance.claim_key },
      balance.tag,
      "{balance.expected}",
      "{balance.received}",
      "{balance.received - balance.expected}",
      balance.note(),
    ])
  }

  headings: List<Text> = ["Claim", "Tag", "Expected", "Received", "Difference", "Note"]
  totals + reports.section("Differences", headings, rows, [:right, :left, :right, :right, :right])
}

fn Balance.note(self) -> Str {
  if @expected == 0 { return "not expected" }
  if @received == 0 { return "not credited" }
  if @received < @expected { "short" } else { "over" }
}
