import random
import ./claims { Reason, Verdict }
import ./parts { Condition, Scan }
import ./samples { code, day, deposit, rejection, scan }

// The first supplier takes ALT and ALT-B in place of each other.
fn stocked(scans: [Scan], deposits: [Deposit]) -> Ledger {
  var books = Ledger()
  books.replace_interchange(:first, Interchange {
    group_of: Map.of_pairs([("ALT", "G"), ("ALT-B", "G")]),
  })

  for scanned in scans { _ = books.scan(scanned) }
  for each_deposit in deposits { _ = books.record_deposit(each_deposit) }
  books
}

fn pairs(books: Ledger, supplier: Supplier = :first, today: Int = 0) -> Text {
  propose(books, supplier, day(today))
    .map(offer => "{offer.core.tag}:{offer.deposit.id.reference}")
    .join(" ")
}

// Files what's proposed to the first supplier, which rejects all of it.
fn reject_all(edit books: Ledger, reason: Reason) {
  offers = propose(books, :first, day(0))
  filed = books.open_claim("key", :first, day(0), offers)
  verdicts = Map.of(offers, offer => (offer.core.tag, rejection(reason)))
  books.settle(filed.number, :decided("", verdicts))
}

test "deposits that are about to expire go first, and expired ones last" {
  deposits = [
    deposit("long-gone", days_left: -90),
    deposit("just-gone", days_left: -1),
    deposit("later", days_left: 60, amount: 500),
    deposit("small", days_left: 5, amount: 10),
    deposit("large", part: "ALT-B", days_left: 5),
    deposit("today", days_left: 0),
  ]
  books = stocked(["A", "B", "C", "D", "E", "F", "G"].map(tag => scan(tag)), deposits)
  expect pairs(books) == "A:today B:large C:small D:later E:just-gone F:long-gone"
}

test "a sound core gets a scarce deposit before a damaged one does" {
  expect pairs(stocked([scan("A", condition: :damaged), scan("B")], [deposit("D1")])) == "B:D1"
}

test "each supplier goes by its own table, and the second needs the first's refusal" {
  deposits = [
    deposit("D1", part: "STR"),
    deposit("D2", part: "ALT-B", days_left: 1, supplier: :second),
    deposit("D3", supplier: :second),
  ]
  var books = stocked([scan("A")], deposits)
  expect pairs(books, :first) == "" and pairs(books, :second) == ""
  books.record_refusal(books.cores["A"])
  expect pairs(books, :second) == "A:D3"
}

test "the first supplier is only asked about cores that would go to the second" {
  deposits = [
    deposit("D1"),
    deposit("D2", supplier: :second),
    deposit("D3", part: "STR", supplier: :second),
  ]
  var books = stocked([scan("both"), scan("second", "STR"), scan("neither", "PUMP")], deposits)
  expect awaiting_refusal(books, day(0)) == [books.cores["SECOND"]]
  books.record_refusal(books.cores["SECOND"])
  expect awaiting_refusal(books, day(0)).is_empty()
}

test "what's rematched depends on the reason for the rejection" {
  deposits = [
    deposit("D1", days_left: 1),
    deposit("D2", days_left: 2),
    deposit("D3", part: "ALT-B", days_left: 3),
  ]
  (reason, today, tomorrow) = each(
    (Reason.deposit_closed, "A:D2", "A:D2"),
    (Reason.wrong_part, "A:D3", "A:D3"),
    (Reason.unexplained, "A:D2", "A:D1"),
    (Reason.core_refused, "", ""),
  )
  var books = stocked([scan("A")], deposits)
  reject_all(edit books, reason)
  expect pairs(books) == today and pairs(books, today: 1) == tomorrow
}

test "a closed deposit gets another chance once it's corrected" {
  var books = stocked([scan("A")], [deposit("D1")])
  reject_all(edit books, :deposit_closed)
  expect pairs(books) == ""
  _ = books.record_deposit(deposit("D1", amount: 85))
  expect pairs(books) == "A:D1"
}

test "a wrong part is only lifted by correcting the deposit's part number" {
  var books = stocked([scan("A")], [deposit("D1")])
  reject_all(edit books, :wrong_part)
  expect books.record_deposit(each(deposit("D1", amount: 85), deposit("D1", days_left: 60)))
  expect pairs(books) == ""
  expect books.record_deposit(deposit("D1", part: "ALT-B"))
  expect pairs(books) == "A:D1"
}

test "a deposit's rejections still apply after it's pruned and imported again" {
  expired = deposit("D1", days_left: -1)
  var books = stocked([scan("A"), scan("B")], [expired])
  reject_all(edit books, each(Reason.all))
  unpruned = copy books

  expect books.prune(day(0), day(0)) == [expired]
  expect books.record_deposit(expired)
  for today in 0..=1 {
    expect pairs(books, :first, today) == pairs(unpruned, :first, today)
  }
}

test "pruning doesn't change which of two like deposits goes first" {
  var books = stocked([scan("A")], [deposit("D1", days_left: -1), deposit("D2"), deposit("D3")])
  expect pairs(books) == "A:D2"
  expect books.prune(day(0), day(0)).size == 1
  expect pairs(books) == "A:D2"
}

test "a discarded core's rejections don't apply to the next one with its tag" {
  var books = stocked([scan("A")], [deposit("D1")])
  reject_all(edit books, each(Reason.core_refused, :wrong_part, :unexplained))
  expect pairs(books) == ""

  books.discard("A")
  _ = books.scan(scan("A"))
  expect pairs(books) == "A:D1"
}

test "a core with fewer choices chooses first" {
  var books = stocked([scan("A"), scan("B")], [deposit("D1", days_left: 9)])
  offer = Offer(books.cores["B"], deposit("D1", days_left: 9), day(0))
  _ = books.open_claim("key", :first, day(0), [offer])
  books.settle(1, :decided("", Map.of_pairs([("B", Verdict.rejected(:wrong_part))])))

  // A is ahead of B on the shelf. If it chose first, it would take the only deposit that B can.
  _ = books.record_deposit(deposit("D2", part: "ALT-B", days_left: 1))
  expect pairs(books) == "B:D2 A:D1"
}

// ## Generated shelves

table Part   | number: Str | kind: Str {
  alternator | "ALT"       | "alternator"
  substitute | "ALT-B"     | "alternator"
  starter    | "STR"       | "starter"
}

type DaysLeft = Int where -3 <= it <= 3

fn kind_of(part: Str) -> Str {
  Part.all.first_where(each_part => each_part.number == part)?.kind else ""
}

test "no match is missed, and no deposit is passed over for a less urgent one" (
  scans: List<(Part, Condition)>,
  purchases: List<(Part, DaysLeft)>,
) {
  var books = stocked([], [])
  for n, (part, condition) in scans { _ = books.scan(scan("T{n}", part.number, condition)) }
  for n, (part, days) in purchases { _ = books.record_deposit(deposit("D{n}", part.number, days)) }

  offers = propose(books, :first, day(0))
  _ = books.open_claim("key", :first, day(0), offers)  // This panics if an offer breaks a rule.

  for left in books.open_deposits() {
    expect not books.shelf().any(unused => kind_of(unused.part) == kind_of(left.part))
    if left.return_by < day(0) { continue }
    for offer in offers.filter(offer => kind_of(offer.core.part) == kind_of(left.part)) {
      expect day(0) <= offer.deposit.return_by <= left.return_by
    }
  }
}

// ## Rematching, against a plain version of NOTES.md

fn is_ruled_out(books: Ledger, core: Core, bought: Deposit, today: time.Date) -> Bool {
  lines = books.lines.filter(line => line.offer.deposit.id.supplier == bought.id.supplier)
  unexplained = lines.count(
    line => line.outcome is :rejected(:unexplained)
      and line.offer.core == core
      and line.offer.date == today
  )
  unexplained >= 5 or lines.any(line => {
    :rejected(reason) = line.outcome else return false
    earlier = line.offer
    match reason {
      :core_refused => earlier.core == core
      :deposit_closed => earlier.deposit == bought
      :wrong_part => earlier.core == core and earlier.deposit.part == bought.part
      :unexplained => earlier.core == core and earlier.deposit == bought and earlier.date == today
    }
  })
}

fn has_fewer_choices(books: Ledger, core: Core, supplier: Supplier, today: time.Date) -> Bool {
  books.lines.any(
    line => line.offer.core == core
      and line.offer.deposit.id.supplier == supplier
      and (line.outcome is :rejected(:wrong_part)
        or (line.outcome is :rejected(:unexplained) and line.offer.date == today))
  )
}

// Only the first supplier has a table, as in `stocked`.
fn choices(books: Ledger, core: Core, supplier: Supplier, today: time.Date) -> List<Deposit> {
  books.open_deposits().filter(
    bought => bought.id.supplier == supplier
      and (bought.part == core.part
        or (supplier is :first and kind_of(bought.part) == kind_of(core.part)))
      and not is_ruled_out(books, core, bought, today)
  )
}

fn goes_before(one: Deposit, other: Deposit, today: time.Date) -> Bool {
  if one.return_by == other.return_by { return one.amount > other.amount }
  if one.return_by >= today and other.return_by >= today { return one.return_by < other.return_by }
  one.return_by > other.return_by
}

fn expect_best_matches(books: Ledger, supplier: Supplier, today: time.Date, offers: [Offer]) {
  var used = List<Deposit>()
  for (condition, is_limited) in [
    (Condition.sound, true),
    (Condition.sound, false),
    (Condition.damaged, true),
    (Condition.damaged, false),
  ] {
    for core in books.shelf() {
      if supplier is :second and not books.refused_by_first.has(core) { continue }
      if core.condition != condition { continue }
      if has_fewer_choices(books, core, supplier, today) != is_limited { continue }

      left = choices(books, core, supplier, today).filter(bought => not used.has(bought))
      if left.is_empty() { continue }
      chosen = offers[used.size]
      expect chosen.core == core and left.has(chosen.deposit)
      expect not left.any(bought => goes_before(bought, chosen.deposit, today))
      used.push(chosen.deposit)
    }
  }

  expect offers.size == used.size
}

fn expect_inquiries(books: Ledger, today: time.Date) {
  expect awaiting_refusal(books, today) == books.shelf().filter(
    core => not books.refused_by_first.has(core)
      and choices(books, core, :first, today).is_empty()
      and not choices(books, core, :second, today).is_empty()
  )
}

// Scans a core or buys a deposit. It may take the place of one that's free.
fn restock(edit books: Ledger, edit rng: random.Rng) {
  tag = code("T{rng.below(8)}")
  part = Part.all[rng.below(3)].number
  if rng.below(3) == 0 {
    books.discard(tag) catch _ {}
    _ = books.scan(scan(tag, part, Condition.all[rng.below(2)])) catch _ { false }
  } else {
    amount: parts.DepositAmount = if rng.below(2) == 0 { 70 } else { 80 }
    bought = deposit("D{rng.below(9)}", part, rng.below(8) - 2, amount, Supplier.all[rng.below(2)])
    _ = books.record_deposit(bought) catch _ { false }
  }
}

test "through rejections, corrections and new days, each core gets the best deposit left" (
  seed: u64,
  is_on_hold: Bool,
) {
  var rng = random.new(seed), books = stocked([], []), days = 0
  for _ in 0..20 { restock(edit books, edit rng) }

  // It takes more deposits, and longer days, for a core to reach the limit of five.
  if is_on_hold {
    for n in 0..12 {
      _ = books.record_deposit(deposit("H{n}", supplier: Supplier.all[n % 2]))
    }
  }

  for _ in 0..20 {
    (supplier, today) = (Supplier.all[rng.below(2)], day(days))
    offers = propose(books, supplier, today)
    expect_best_matches(books, supplier, today, offers)
    expect_inquiries(books, today)

    // On hold, most lines are rejected for no known reason. One in five of the rest is accepted.
    verdicts = Map.of(offers, offer => {
      if is_on_hold and rng.below(5) > 0 { return (offer.core.tag, Verdict.unexplained(none)) }
      reason = Reason.all.get(rng.below(5)) else return (offer.core.tag, Verdict.accepted)
      (offer.core.tag, rejection(reason))
    })

    books.settle(books.open_claim("key", supplier, today, offers).number, :decided("", verdicts))
    restock(edit books, edit rng)
    if rng.below(if is_on_hold { 20 } else { 4 }) == 0 { days += 1 }
  }
}
