import ./claims { Reason, Verdict }
import ./parts { Condition, Scan }
import ./samples { code, day, deposit, scan }

// The first supplier takes ALT and ALT-B in place of each other.
fn stocked(scans: [Scan], deposits: [Deposit]) -> Ledger {
  var books = Ledger()
  books.replace_interchange(:first, Interchange {
    group_of: Map.of_pairs([("ALT", "G"), ("ALT-B", "G")]),
  })

  for scanned in scans { _ = books.scan(scanned) }
  for each_deposit in deposits { _ = books.record_deposit(each_deposit) }
  books
}

fn pairs(books: Ledger, supplier: Supplier = :first, today: Int = 0) -> Text {
  propose(books, supplier, day(today))
    .map(offer => "{offer.core.tag}:{offer.deposit.id.reference}")
    .join(" ")
}

// Files what's proposed to the first supplier, which rejects all of it.
fn reject_all(edit books: Ledger, reason: Reason) {
  offers = propose(books, :first, day(0))
  filed = books.open_claim("key", :first, day(0), offers)
  verdicts = Map.of(offers, offer => (offer.core.tag, Verdict.rejected(reason)))
  books.settle(filed.number, :decided("", verdicts))
}

test "deposits that are about to expire go first, and expired ones last" {
  deposits = [
    deposit("long-gone", days_left: -90),
    deposit("just-gone", days_left: -1),
    deposit("later", days_left: 60, amount: 500),
    deposit("small", days_left: 5, amount: 10),
    deposit("large", part: "ALT-B", days_left: 5),
    deposit("today", days_left: 0),
  ]
  books = stocked(["A", "B", "C", "D", "E", "F", "G"].map(tag => scan(tag)), deposits)
  expect pairs(books) == "A:today B:large C:small D:later E:just-gone F:long-gone"
}

test "a sound core gets a scarce deposit before a damaged one does" {
  expect pairs(stocked([scan("A", condition: :damaged), scan("B")], [deposit("D1")])) == "B:D1"
}

test "each supplier goes by its own table, and the second needs the first's refusal" {
  deposits = [
    deposit("D1", part: "STR"),
    deposit("D2", part: "ALT-B", days_left: 1, supplier: :second),
    deposit("D3", supplier: :second),
  ]
  var books = stocked([scan("A")], deposits)
  expect pairs(books, :first) == "" and pairs(books, :second) == ""
  books.record_refusal(books.cores["A"])
  expect pairs(books, :second) == "A:D3"
}

test "the first supplier is only asked about cores that would go to the second" {
  deposits = [
    deposit("D1"),
    deposit("D2", supplier: :second),
    deposit("D3", part: "STR", supplier: :second),
  ]
  var books = stocked([scan("both"), scan("second", "STR"), scan("neither", "PUMP")], deposits)
  expect awaiting_refusal(books, day(0)) == [books.cores["SECOND"]]
  books.record_refusal(books.cores["SECOND"])
  expect awaiting_refusal(books, day(0)).is_empty()
}

test "what's rematched depends on the reason for the rejection" {
  deposits = [
    deposit("D1", days_left: 1),
    deposit("D2", days_left: 2),
    deposit("D3", part: "ALT-B", days_left: 3),
  ]
  (reason, today, tomorrow) = each(
    (Reason.deposit_closed, "A:D2", "A:D2"),
    (Reason.wrong_part, "A:D3", "A:D3"),
    (Reason.other, "A:D3", "A:D1"),
    (Reason.core_refused, "", ""),
  )
  var books = stocked([scan("A")], deposits)
  reject_all(edit books, reason)
  expect pairs(books) == today and pairs(books, today: 1) == tomorrow
}

test "a closed deposit gets another chance once it's corrected" {
  var books = stocked([scan("A")], [deposit("D1")])
  reject_all(edit books, :deposit_closed)
  expect pairs(books) == ""
  _ = books.record_deposit(deposit("D1", amount: 85))
  expect pairs(books) == "A:D1"
}

test "a discarded core's rejections don't apply to the next one with its tag" {
  var books = stocked([scan("A")], [deposit("D1")])
  reject_all(edit books, each(Reason.core_refused, :wrong_part, :other))
  expect pairs(books) == ""

  books.discard("A")
  _ = books.scan(scan("A"))
  expect pairs(books) == "A:D1"
}

test "a core with fewer choices chooses first" {
  var books = stocked([scan("A"), scan("B")], [deposit("D1", days_left: 9)])
  offer = Offer(books.cores["B"], deposit("D1", days_left: 9), day(0))
  _ = books.open_claim("key", :first, day(0), [offer])
  books.settle(1, :decided("", Map.of_pairs([("B", Verdict.rejected(:wrong_part))])))

  // A is ahead of B on the shelf. If it chose first, it would take the only deposit that B can.
  _ = books.record_deposit(deposit("D2", part: "ALT-B", days_left: 1))
  expect pairs(books) == "B:D2 A:D1"
}

// ## Generated shelves

table Part   | number: Str | kind: Str {
  alternator | "ALT"       | "alternator"
  substitute | "ALT-B"     | "alternator"
  starter    | "STR"       | "starter"
}

type DaysLeft = Int where -3 <= it <= 3

fn kind_of(part: Str) -> Str {
  Part.all.first_where(each_part => each_part.number == part)?.kind else ""
}

test "no match is missed, and no deposit is passed over for a less urgent one" (
  scans: List<(Part, Condition)>,
  purchases: List<(Part, DaysLeft)>,
) {
  var books = stocked([], [])
  for n, (part, condition) in scans { _ = books.scan(scan("T{n}", part.number, condition)) }
  for n, (part, days) in purchases { _ = books.record_deposit(deposit("D{n}", part.number, days)) }

  offers = propose(books, :first, day(0))
  _ = books.open_claim("key", :first, day(0), offers)  // This panics if an offer breaks a rule.

  for left in books.open_deposits() {
    expect not books.shelf().any(unused => kind_of(unused.part) == kind_of(left.part))
    if left.return_by < day(0) { continue }
    for offer in offers.filter(offer => kind_of(offer.core.part) == kind_of(left.part)) {
      expect day(0) <= offer.deposit.return_by <= left.return_by
    }
  }
}
