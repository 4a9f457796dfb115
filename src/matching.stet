// Chooses which core goes back against which deposit.
import time
import ./claims { Line }
import ./interchange { Family, Interchange }
import ./ledger { Ledger }
import ./parts { Code, Core, Deposit, Supplier }
import ./pricing { Offer }

// So that an account on hold doesn't set off a claim for every deposit.
const max_unexplained_per_day = 5

// The rules allow this core to be claimed against this deposit today, if both are free.
spec fn may_try(books: Ledger, core: Core, deposit: Deposit, today: time.Date) -> Bool {
  supplier = deposit.id.supplier
  (supplier is :second) == books.refused_by_first.has(core)
    and books.interchange(supplier).allows(core.part, deposit.part)
    and unexplained_count(books.lines, core, supplier, today) < 5
    and every line in books.lines { not rules_out(line, core, deposit, today) }
}

spec fn rules_out(line: Line, core: Core, deposit: Deposit, today: time.Date) -> Bool {
  :rejected(reason) = line.outcome else return false
  offer = line.offer
  offer.deposit.id.supplier == deposit.id.supplier and match reason {
    :core_refused => offer.core == core
    :deposit_closed => offer.deposit == deposit
    :wrong_part => offer.core == core and offer.deposit.part == deposit.part
    :unexplained => offer.core == core and offer.deposit == deposit and offer.date == today
  }
}

// How often this supplier has rejected the core for no known reason, in that day's claims.
pub spec fn unexplained_count(
  lines: [Line],
  core: Core,
  supplier: Supplier,
  day: time.Date,
) -> Int {
  lines.count(
    line => line.outcome is :rejected(:unexplained)
      and line.offer.core == core
      and line.offer.deposit.id.supplier == supplier
      and line.offer.date == day
  )
}

// No core on the shelf may try any of this supplier's open deposits.
pub spec fn is_nothing_left(books: Ledger, supplier: Supplier, today: time.Date) -> Bool {
  every tag, core in books.cores {
    every id, deposit in books.deposits {
      not (id.supplier == supplier
        and books.are_free(tag, id)
        and may_try(books, core, deposit, today))
    }
  }
}

// Returns the lines for the next claim to this supplier. Each core in turn gets the most urgent
// deposit that's left for it.
pub fn propose(books: Ledger, supplier: Supplier, today: time.Date) -> List<Offer> {
  claim every offer in result {
    offer.date == today
      and offer.deposit.id.supplier == supplier
      and books.interchange(supplier).allows(offer.core.part, offer.deposit.part)
      and (supplier is :second) == books.refused_by_first.has(offer.core)
  }

  // A rejected match isn't proposed again that day, which is why rematching comes to an end.
  claim every offer in result {
    every line in books.lines { not (line.outcome is :rejected(_) and line.offer == offer) }
  }

  // It only proposes what the rules allow, and only gives up once they allow nothing.
  claim every offer in result { may_try(books, offer.core, offer.deposit, today) }
  claim if result.is_empty() { is_nothing_left(books, supplier, today) }

  var pool = Pool(books, supplier, today), offers = List<Offer>()
  cores = books.shelf().filter(core => books.may_offer(core, supplier))

  // Sound cores choose first, since a damaged one uses up a deposit for part of its value. Then
  // come those that a rejection has left with fewer choices, and then the longest on the shelf.
  in_turn =
    cores.sorted_by(core => (core.condition is :damaged, not pool.rejections.narrow_choices(core)))
  spec full = pool
  for at, core in in_turn {
    invariant if offers.is_empty() {
      identical(pool, full) and every passed in in_turn[..at] { full.has_none_for(passed) }
    }

    if pool.take_best(core) is some(deposit) { offers.push(Offer(core, deposit, today)) }
  }

  // If nothing was taken, no listed core may try a listed deposit, and the lists leave out none.
  prove if offers.is_empty() {
    every core in books.shelf() {
      every deposit in books.open_deposits() {
        not (deposit.id.supplier == supplier and may_try(books, core, deposit, today))
      }
    }
  }

  prove every tag, core in books.cores {
    every id, deposit in books.deposits {
      if books.are_free(tag, id) {
        books.shelf().has(core) and books.open_deposits().has(deposit)
      }
    }
  }

  offers
}

// Returns the cores that only have a deposit to try at the second supplier today, and that the
// first has yet to refuse.
pub fn awaiting_refusal(books: Ledger, today: time.Date) -> List<Core> {
  first = Pool(books, :first, today)
  second = Pool(books, :second, today)
  books.shelf().filter(
    core => not books.may_offer(core, :second)
      and first.find_best(core) is none
      and second.find_best(core) is not none
  )
}

// Returns the cores that this supplier has rejected for no known reason, in today's claims.
pub fn unexplained_cores(books: Ledger, supplier: Supplier, today: time.Date) -> Set<Core> {
  Set.of(Rejections(books, supplier, today).unexplained.keys())
}

// Returns the deposits that no core will be matched to, because their supplier has closed them.
pub fn closed_deposits(books: Ledger) -> Set<Deposit> {
  closing = books.lines.filter(line => line.outcome is :rejected(:deposit_closed))
  Set.of(closing.map(line => line.offer.deposit))
}

// Lower is more urgent. Deposits that are about to expire come first, and expired ones come last,
// the most recent of them first. On the same day, the larger one wins.
data Urgency is Ordered { is_expired: Bool, days_away: Int, negated_cents: Int }

fn Urgency.new(deposit: Deposit, today: time.Date) -> Urgency {
  Urgency {
    is_expired: deposit.is_expired(today),
    days_away: time.days_between(today, deposit.return_by).abs(),
    negated_cents: -deposit.amount.units,
  }
}

// ## What a supplier's rejections rule out

// Cores and deposits are compared whole, so correcting one gives it another chance.
type Rejections {
  cores: Set<Core> = Set(),
  deposits: Set<Deposit> = Set(),
  wrong_parts: Map<Core, Set<Code>> = Map(),
  // The deposits that each core was rejected against today, for no known reason.
  unexplained: Map<Core, List<Deposit>> = Map(),
}

fn Rejections.new(books: Ledger, supplier: Supplier, today: time.Date) -> Rejections {
  claim result.summarize(books.lines, supplier, today)

  var found = Rejections {}
  for at, line in books.lines {
    invariant found.summarize(books.lines[..at], supplier, today)

    offer = line.offer
    if offer.deposit.id.supplier != supplier { continue }
    :rejected(reason) = line.outcome else continue
    match reason {
      :core_refused => _ = found.cores.add(offer.core)
      :deposit_closed => _ = found.deposits.add(offer.deposit)
      :wrong_part => _ = found.wrong_parts.get_or_insert(offer.core, Set()).add(offer.deposit.part)
      // An unexplained rejection may be a passing one, such as an account that's on hold.
      :unexplained => if offer.date == today {
        found.unexplained.get_or_insert(offer.core, []).push(offer.deposit)
      }
    }
  }

  found
}

// They count and rule out just what these lines do.
spec fn Rejections.summarize(self, lines: [Line], supplier: Supplier, today: time.Date) -> Bool {
  (every core: Core {
    @unexplained_for(core).size == unexplained_count(lines, core, supplier, today)
  })
    and every core: Core {
      every deposit: Deposit {
        if deposit.id.supplier == supplier {
          @rule_out(core, deposit) == any line in lines { rules_out(line, core, deposit, today) }
        }
      }
    }
}

spec fn Rejections.rule_out(self, core: Core, deposit: Deposit) -> Bool {
  @cores.has(core)
    or @deposits.has(deposit)
    or (@wrong_parts.get(core) is some(wrong) and wrong.has(deposit.part))
    or @unexplained_for(core).has(deposit)
}

fn Rejections.unexplained_for(self, core: Core) -> [Deposit] { @unexplained.get(core) else [] }

// The core has fewer deposits to choose from than another of the same part.
fn Rejections.narrow_choices(self, core: Core) -> Bool {
  @wrong_parts.has(core) or @unexplained.has(core)
}

// The core has been refused, or has reached the day's limit of unexplained rejections.
fn Rejections.rule_out_every_deposit(self, core: Core) -> Bool {
  @cores.has(core) or @unexplained_for(core).size >= max_unexplained_per_day
}

// ## A supplier's open deposits

type Pool {
  supplier: Supplier,
  today: time.Date,
  interchange: Interchange,
  rejections: Rejections,
  // For each family and each part number in it, the deposits, with the most urgent in front.
  queues: Map<Family, Map<Code, Deque<Deposit>>> = Map(),
}
  claim every family, by_part in @queues {
    every part, queue in by_part {
      every deposit in queue {
        deposit.part == part
          and @interchange.family(part) == family
          and deposit.id.supplier == @supplier
          and not @rejections.deposits.has(deposit)
      }
    }
  }

spec fn Pool.holds(self, deposit: Deposit) -> Bool {
  @queues.get(@interchange.family(deposit.part)) is some(by_part)
    and by_part.get(deposit.part) is some(queue)
    and queue.has(deposit)
}

spec fn Pool.suits(self, core: Core, deposit: Deposit) -> Bool {
  deposit.id.supplier == @supplier
    and @interchange.allows(core.part, deposit.part)
    and not @rejections.rule_out_every_deposit(core)
    and not @rejections.rule_out(core, deposit)
}

spec fn Pool.has_none_for(self, core: Core) -> Bool {
  every deposit: Deposit { not (@holds(deposit) and @suits(core, deposit)) }
}

fn Pool.new(books: Ledger, supplier: Supplier, today: time.Date) -> Pool {
  claim result.supplier == supplier and identical(result.interchange, books.interchange(supplier))
  claim result.rejections.summarize(books.lines, supplier, today)
  claim every deposit in books.open_deposits() {
    if deposit.id.supplier == supplier {
      result.holds(deposit) or result.rejections.deposits.has(deposit)
    }
  }

  rejections = Rejections(books, supplier, today)
  deposits = books.open_deposits()
    .filter(deposit => deposit.id.supplier == supplier and not rejections.deposits.has(deposit))

  var pool = Pool { supplier, today, interchange: books.interchange(supplier), rejections }
  for deposit in deposits.sorted_by(deposit => Urgency(deposit, today)) { pool.add(deposit) }
  pool
}

fn Pool.add(edit self, deposit: Deposit) {
  proved require deposit.id.supplier == @supplier and not @rejections.deposits.has(deposit)
  claim identical(self, Pool { ..old self, queues: @queues })
  claim @holds(deposit) and every other: Deposit {
    if (old self).holds(other) { @holds(other) }
  }

  family = @interchange.family(deposit.part)
  @queues.get_or_insert(family, Map()).get_or_insert(deposit.part, Deque()).push_back(deposit)
}

// A deposit in the pool, by its part number and its place in that part's queue.
data Candidate { part: Code, at: Size, urgency: Urgency }

// Finds the most urgent deposit for this core.
fn Pool.find_best(self, core: Core) -> Candidate? {
  claim if result is some(best) {
    @suits(core, @queues[@interchange.family(core.part)][best.part][best.at])
  } else {
    @has_none_for(core)
  }

  if @rejections.rule_out_every_deposit(core) { return none }
  by_part = try @queues.get(@interchange.family(core.part))
  wrong_parts = @rejections.wrong_parts.get(core)
  unexplained = @rejections.unexplained_for(core)

  var best: Candidate? = none
  for part, queue in by_part {
    invariant if best is some(leader) {
      by_part.get(leader.part) is some(its_queue)
        and leader.at < its_queue.size
        and @suits(core, its_queue[leader.at])
    } else {
      every passed, passed_queue in by_part {
        _rest.has(passed) or every deposit in passed_queue { not @suits(core, deposit) }
      }
    }

    at = find_first_except(queue, unexplained) else continue
    urgency = Urgency(queue[at], @today)
    if best is some(leader) and leader.urgency <= urgency { continue }
    if wrong_parts is some(wrong) and wrong.has(part) { continue }
    best = Candidate { part, at, urgency }
  }

  best
}

fn find_first_except(queue: Deque<Deposit>, excluded: [Deposit]) -> Size? {
  claim if result is some(at) {
    at < queue.size and not excluded.has(queue[at])
  } else {
    every deposit in queue { excluded.has(deposit) }
  }

  for at, deposit in queue {
    if not excluded.has(deposit) { return at }
  }

  none
}

fn Pool.take_best(edit self, core: Core) -> Deposit? {
  claim identical(self, Pool { ..old self, queues: @queues })
  claim if result is some(deposit) {
    @suits(core, deposit)
  } else {
    identical(self, old self) and @has_none_for(core)
  }

  best = try @find_best(core)
  @queues[@interchange.family(core.part)][best.part].remove(best.at)
}
