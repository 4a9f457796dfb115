// Everything that the store has on record. The fields can only be changed in this module. This file
// has the rules that every change keeps, and each part has the changes for one subject.
part ledger/cores, ledger/deposits

import json { Json }
import time
import ./claims { Answer, Cancellation, Claim, Line, Outcome, Pull, PullReason }
import ./interchange { Interchange }
import ./parts { Code, Core, Deposit, DepositId, Money, Scan, Supplier }
import ./pricing { Offer }

// A saved ledger is tested against the claims below in order, so the first that it breaks is the
// one that's reported.
pub type Ledger {
  pub readonly cores: Map<Code, Core> = Map(),
  pub readonly deposits: Map<DepositId, Deposit> = Map(),
  interchanges: Map<Supplier, Interchange> = Map(),
  pub readonly claims: List<Claim> = [],
  // The lines of every claim, oldest first. None is ever removed.
  pub readonly lines: List<Line> = [],
  // The position of the live line that holds each core, and each deposit.
  core_holders: Map<Code, Size> = Map(),
  deposit_holders: Map<DepositId, Size> = Map(),
  // A refusal is of one core, so it doesn't pass to the next one that's scanned with its tag.
  pub readonly refused_by_first: Set<Core> = Set(),
  last_serial: Size = 0,
  // The row of each core that was discarded, by hand or by a pull, since this has been recorded.
  discarded: Set<Scan> = Set(),
}
  // Each record is kept under its own tag, id or number.
  claim every tag, core in @cores { core.tag == tag }
  claim every id, deposit in @deposits { deposit.id == id }
  claim every at, filed in @claims { filed.number == at + 1 }

  // ## Cores

  // No core on record, even a discarded one, has a serial number that's still to be given out.
  claim every _, core in @cores { core.serial <= @last_serial }
  claim every core in @refused_by_first { core.serial <= @last_serial }
  claim every line in @lines { line.offer.core.serial <= @last_serial }

  // No row that has been scanned is ever forgotten, and one that's retired stays so.
  claim every method {
    every _, core in old @cores {
      @is_present(core.as_scanned()) or @discarded.has(core.as_scanned())
    }
  }
  claim every method {
    every row in old @discarded { @discarded.has(row) }
  }

  // Only a scan, a discard or a confirmation changes a core, or retires a row.
  claim every method except [scan, scan_batch, discard, confirm_pull] {
    identical(@cores, old @cores)
  }
  claim every method except [discard, confirm_pull] { identical(@discarded, old @discarded) }

  // ## Deposits

  // Only pruning forgets a deposit.
  claim every method except [prune] {
    every id, _ in old @deposits { @deposits.has(id) }
  }

  // ## Claims and their lines

  // Each line belongs to a claim that was made to its deposit's supplier.
  claim every line in @lines {
    1 <= line.claim_number <= @claims.size
      and @claims[line.claim_number - 1].supplier == line.offer.deposit.id.supplier
  }

  // No line is lost or rewritten, and an answer is final.
  claim every method {
    (old @lines).size <= @lines.size and every at, line in old @lines {
      @lines[at].offer == line.offer
        and @lines[at].claim_number == line.claim_number
        and (line.outcome is :unanswered or @lines[at].outcome == line.outcome)
    }
  }

  // Nor is a claim.
  claim every method {
    (old @claims).size <= @claims.size and every at, filed in old @claims {
      @claims[at] == Claim { ..filed, state: @claims[at].state, shipped: @claims[at].shipped }
        and (filed.state is :unanswered or @claims[at].state == filed.state)
        and (filed.shipped is none or @claims[at].shipped is not none)
    }
  }

  // Only an answer or a confirmation can free what a line holds, and only an answer can close a
  // claim. Each of these methods says what it changes.
  claim every method except [settle, settle_line, pull, confirm_pull, write_off] {
    every at, line in old @lines { @lines.get(at) == line }
  }
  claim every method except [settle, ship] {
    every at, filed in old @claims { @claims.get(at) == filed }
  }

  // ## Shipping

  // Only a decided claim ships, and not before it was filed.
  claim every filed in @claims {
    if filed.shipped is some(date) { filed.state is :decided(_) and date >= filed.date }
  }

  // Once a claim has shipped, no line joins it, and none joins or leaves its slip.
  claim every method {
    every at, line in @lines {
      if (old @claims).get(line.claim_number - 1)?.shipped is not none {
        (old @lines).get(at) is some(was)
          and was.outcome == line.outcome
          and (was.pull is none) == (line.pull is none)
      }
    }
  }

  // ## Pulling

  // Only an accepted core is pulled.
  claim every line in @lines { line.pull is none or line.outcome is :accepted }

  // No pull is lost, and its confirmation is final.
  claim every method {
    every at, line in old @lines {
      if line.pull is some(pull) {
        @lines.get(at)?.pull is some(now) and (not pull.is_confirmed or now == pull)
      }
    }
  }

  // ## Writing off

  // Only a shipped core is written off, and for no more than was claimed.
  claim every line in @lines {
    line.written_off == 0
      or (0 < line.written_off <= line.offer.amount
        and line.is_on_slip()
        and @claims[line.claim_number - 1].shipped is not none)
  }

  // ## What live lines hold

  // A live line is the one holder of its core and its deposit, and has them as they're on record.
  claim every at, line in @lines {
    if line.is_live() {
      @core_holders.get(line.offer.core.tag) == at
        and @deposit_holders.get(line.offer.deposit.id) == at
        and @cores.get(line.offer.core.tag) == line.offer.core
        and @deposits.get(line.offer.deposit.id) == line.offer.deposit
    }
  }

  // Nothing stays held once its line has been rejected or withdrawn, or its pull confirmed.
  claim every tag, at in @core_holders {
    at < @lines.size and @lines[at].is_live() and @lines[at].offer.core.tag == tag
  }
  claim every id, at in @deposit_holders {
    at < @lines.size and @lines[at].is_live() and @lines[at].offer.deposit.id == id
  }

  // ## First refusal

  // The second supplier's claims only have cores that the first has refused.
  claim every line in @lines {
    if line.offer.deposit.id.supplier is :second { @refused_by_first.has(line.offer.core) }
  }
  claim every method except [settle, settle_line, record_refusal] {
    identical(@refused_by_first, old @refused_by_first)
  }

pub Ledger is Json { is_saved = true }

pub fn Ledger.new() -> Ledger { Ledger {} }

pub proof fn nothing_is_claimed_twice(books: Ledger, a: Size, b: Size) {
  require a < b < books.lines.size
  require books.lines[a].is_with_supplier(), books.lines[b].is_with_supplier()
  claim books.lines[a].offer.core.tag != books.lines[b].offer.core.tag
  claim books.lines[a].offer.deposit.id != books.lines[b].offer.deposit.id
}

// Why the ledger turns down a request.
pub type Refused =
  | unknown_tag(Code)
  | tag_in_use(Core)
  | tag_in_claim(Code, claim_number: Size)
  | core_claimed(Code)
  | deposit_claimed(DepositId)
  | after_today(time.Date)
  | unknown_claim
  | claim_unanswered
  | nothing_accepted
  | all_pulled
  | shipped_before_claim(filed: time.Date)
  | not_accepted(Code)
  | core_shipped(Code, claim_number: Size)
  | already_damaged(Code, claim_number: Size)
  | not_on_slip(Code, claim_number: Size)
  | not_shipped(claim_number: Size)
  | bad_write_off(claimed: Money)

pub Refused is Shown {
  fn text(self) -> Text {
    match self {
      :unknown_tag(tag) => "no core has the tag {tag}"
      :tag_in_use(core) => "{core.tag} is already the tag of a {core.condition.name} {core.part}"
      :tag_in_claim(tag, number) => claimed_tag_notice(tag, number)
      :core_claimed(tag) => "{tag} is in a live claim"
      :deposit_claimed(id) => "the deposit {id.reference} is in a live claim, so it can't change"
      :after_today(date) => "{date} is after today"
      :unknown_claim => "there's no such claim"
      :claim_unanswered => "the supplier hasn't answered that claim, so don't ship it yet"
      :nothing_accepted => "the supplier accepted no core in that claim"
      :all_pulled => "every accepted core in that claim was pulled"
      :shipped_before_claim(filed) =>
        "that claim can't have shipped before it was filed, on {filed}"
      :not_accepted(tag) => "no supplier has accepted {tag}"
      :core_shipped(tag, number) => "{tag} has shipped in claim {number}"
      :already_damaged(tag, number) => "{tag} is already claimed as damaged in claim {number}"
      :not_on_slip(tag, number) => "{tag} isn't on the slip of claim {number}"
      :not_shipped(number) => "claim {number} hasn't shipped"
      :bad_write_off(claimed) => "a write-off has to be from 0.00 to the {claimed} that was claimed"
    }
  }
}

// ## Claims

// Starts a claim that holds the offers' cores and deposits. The matcher only proposes the offers,
// and each is checked here.
pub fn Ledger.open_claim(
  edit self,
  key: Str,
  supplier: Supplier,
  today: time.Date,
  offers: [Offer],
) -> Claim {
  claim result.supplier == supplier and @claims == old @claims + [result]
  claim result.key == key and result.date == today and result.state is :unanswered
  claim @lines.size == (old @lines).size + offers.size
  claim every at, offer in offers {
    @lines[(old @lines).size + at] == Line { claim_number: result.number, offer }
  }

  claim every offer in offers {
    offer.date == today
      and (old self).interchange(supplier).allows(offer.core.part, offer.deposit.part)
  }

  // However the first supplier refused a core, it's only offered to the second from then on.
  claim every offer in offers { (supplier is :second) == @refused_by_first.has(offer.core) }

  opened = Claim { number: @claims.size + 1, key, supplier, date: today }
  @claims.push(opened)
  for offer in offers { @add_line(opened, offer) }
  opened
}

fn Ledger.add_line(edit self, opened: Claim, offer: Offer) {
  require @claims.get(opened.number - 1) == opened, opened.shipped is none
  require offer.deposit.id.supplier == opened.supplier, offer.date == opened.date
  require @cores.get(offer.core.tag) == offer.core, not @core_holders.has(offer.core.tag)
  require @deposits.get(offer.deposit.id) == offer.deposit,
    not @deposit_holders.has(offer.deposit.id)
  require @interchange(opened.supplier).allows(offer.core.part, offer.deposit.part)
  require @may_offer(offer.core, opened.supplier)

  @core_holders[offer.core.tag] = @lines.size
  @deposit_holders[offer.deposit.id] = @lines.size
  @lines.push(Line { claim_number: opened.number, offer })
}

// Records the supplier's answer, and frees the cores and deposits of the lines that it didn't
// accept.
pub fn Ledger.settle(edit self, number: Size, answer: Answer) {
  require 1 <= number <= @claims.size, @claims[number - 1].state is :unanswered

  claim @claims == (old @claims).with_item_at(number - 1, Claim {
    ..(old @claims)[number - 1],
    state: answer.state(),
  })

  // Each of the claim's open lines gets its own verdict, and no other line changes.
  claim every at, line in old @lines {
    if line.claim_number == number and line.outcome is :unanswered {
      @lines[at].outcome == answer.outcome(line.offer.core.tag)
    } else {
      @lines[at] == line
    }
  }

  // A core only comes to count as refused if it's in a claim to the first supplier, and the answer
  // to that claim says that it is.
  claim every core in @refused_by_first {
    (old @refused_by_first).has(core)
      or (@claims[number - 1].supplier is :first
        and (any line in old @lines { line.claim_number == number and line.offer.core == core })
        and answer is :decided(_, verdicts)
        and verdicts.get(core.tag) is some(:rejected(:core_refused, _)))
  }

  @claims[number - 1].state = answer.state()
  for at in 0..@lines.size {
    if @lines[at].claim_number == number and @lines[at].outcome is :unanswered {
      @settle_line(at, answer.outcome(@lines[at].offer.core.tag))
    }
  }
}

fn Ledger.settle_line(edit self, at: Size, outcome: Outcome) {
  require at < @lines.size, @lines[at].outcome is :unanswered
  require @claims[@lines[at].claim_number - 1].shipped is none

  // A refusal is only recorded on the first supplier's word. The second's would add nothing today,
  // since its cores are refused already, so no claim about the result could notice it.
  claim before Ledger.record_refusal(books, core) {
    books.claims[books.lines[at].claim_number - 1].supplier is :first
      and books.lines[at].outcome is :rejected(:core_refused)
      and books.lines[at].offer.core == core
  }

  @lines[at].outcome = outcome
  offer = @lines[at].offer
  if not @lines[at].is_live() { free_holds(edit @core_holders, edit @deposit_holders, offer) }

  if outcome is :rejected(:core_refused) and offer.deposit.id.supplier is :first {
    @record_refusal(offer.core)
  }
}

pub fn Ledger.lines_of(self, number: Size) -> List<Line> {
  @lines.filter(line => line.claim_number == number)
}

pub fn Ledger.offers_of(self, number: Size) -> List<Offer> {
  @lines_of(number).map(line => line.offer)
}

// ## What live lines hold

// No live line holds this core or this deposit.
pub spec fn Ledger.are_free(self, tag: Code, id: DepositId) -> Bool {
  not @core_holders.has(tag) and not @deposit_holders.has(id)
}

// Frees the core and the deposit of a line that has just stopped being live. It isn't a method,
// because the ledger's claims don't hold again until it has returned.
fn free_holds(
  edit core_holders: Map<Code, Size>,
  edit deposit_holders: Map<DepositId, Size>,
  offer: Offer,
) {
  _ = core_holders.swap_remove(offer.core.tag)
  _ = deposit_holders.swap_remove(offer.deposit.id)
}

// ## Shipping

// Returns the lines on a claim's packing slip, and fails if it has none.
pub fn Ledger.slip_lines(self, number: Int) -> List<Line> {
  if not 1 <= number <= @claims.size { fail Refused.unknown_claim }
  match @claims[number - 1].state {
    :unanswered => fail Refused.claim_unanswered
    :withdrawn => fail Refused.nothing_accepted
    :decided(_) => {}
  }

  lines = @lines_of(number)
  if not lines.any(line => line.outcome is :accepted) { fail Refused.nothing_accepted }
  packed = lines.filter(line => line.is_on_slip())
  if packed.is_empty() { fail Refused.all_pulled }
  packed
}

// Records the day that a claim left, and returns it. If none is given, a claim that has shipped
// keeps its date, and any other leaves today.
pub fn Ledger.ship(edit self, number: Int, given: time.Date?, today: time.Date) -> time.Date {
  claim if fails { identical(self, old self) }
  claim if succeeds {
    filed = (old @claims)[number - 1]
    result == (given else filed.shipped else today)
      and (result <= today or (given is none and filed.shipped == result))
      and @claims == (old @claims).with_item_at(number - 1, Claim { ..filed, shipped: result })
      and any line in @lines { line.claim_number == number and line.is_on_slip() }
  }

  _ = @slip_lines(number)
  edit filed = @claims[number - 1]
  if given is none and filed.shipped is some(kept) { return kept }

  date = given else today
  if date < filed.date { fail Refused.shipped_before_claim(filed.date) }
  if date > today { fail Refused.after_today(date) }
  filed.shipped = date
  date
}

// ## Pulling

// The tag's record is as a confirmed pull for this reason leaves it.
pub spec fn Ledger.is_as_pulled(self, tag: Code, reason: PullReason) -> Bool {
  match reason {
    :lost => not @cores.has(tag)
    :damaged => @cores.get(tag)?.condition == :damaged
  }
}

// Takes an accepted core off its slip, or replaces the reason for a pull that's unconfirmed. The
// line stays live.
pub fn Ledger.pull(edit self, tag: Code, reason: PullReason) -> Cancellation {
  claim succeeds == any line in old @lines {
    line.offer.core.tag == tag
      and line.outcome is :accepted
      and if line.pull is some(earlier) {
        not earlier.is_confirmed
      } else {
        @claims[line.claim_number - 1].shipped is none
          and (reason is :lost or line.offer.core.condition is :sound)
      }
  }

  claim if fails { identical(self, old self) }
  claim if succeeds {
    pulled = Line { ..(old @lines)[result.at], pull: Pull { reason, is_confirmed: false } }
    result.tag == tag
      and @cancellation(result.at) == result
      and @lines == (old @lines).with_item_at(result.at, pulled)
  }

  // Repeating a pull that has taken effect takes nothing off a slip, whatever was claimed since.
  claim if (old self).is_as_pulled(tag, reason) {
    every at, line in old @lines { @lines[at].is_on_slip() == line.is_on_slip() }
  }

  if not @cores.has(tag) { fail Refused.unknown_tag(tag) }
  at = @core_holders.get(tag) else fail Refused.not_accepted(tag)
  line = @lines[at]
  if line.outcome is not :accepted { fail Refused.not_accepted(tag) }
  if line.is_on_slip() and @claims[line.claim_number - 1].shipped is not none {
    fail Refused.core_shipped(tag, line.claim_number)
  }

  if line.is_on_slip() and reason is :damaged and line.offer.core.condition is :damaged {
    fail Refused.already_damaged(tag, line.claim_number)
  }

  @lines[at].pull = Pull { reason, is_confirmed: false }
  @cancellation(at) else panic("that line has just been pulled")
}

// This supplier has confirmed every pull from its claims.
pub spec fn Ledger.has_confirmed_pulls(self, supplier: Supplier) -> Bool {
  every line in @lines {
    if line.offer.deposit.id.supplier == supplier and line.pull is some(pull) { pull.is_confirmed }
  }
}

// Returns none unless there's a pulled line at this position.
pub fn Ledger.cancellation(self, at: Size) -> Cancellation? {
  line = try @lines.get(at)
  if line.pull is none { return none }
  filed = @claims[line.claim_number - 1]
  Cancellation { at, supplier: filed.supplier, claim_key: filed.key, tag: line.offer.core.tag }
}

pub fn Ledger.unconfirmed_pulls(self, supplier: Supplier) -> List<Cancellation> {
  claim every pulled in result {
    pulled.supplier == supplier and @cancellation(pulled.at) == pulled
  }

  claim if result.is_empty() { @has_confirmed_pulls(supplier) }

  var found = List<Cancellation>()
  for at, line in @lines {
    if line.is_unconfirmed() and line.offer.deposit.id.supplier == supplier {
      found.push(@cancellation(at) else panic("that line was pulled"))
    }
  }

  found
}

// Records that the supplier has cancelled a pulled line, and returns the reason that stands.
pub fn Ledger.confirm_pull(edit self, at: Size) -> PullReason {
  spec was = (old @lines)[at]
  spec tag = was.offer.core.tag
  claim succeeds and was.pull?.reason == result
  claim succeeds
    and @lines == (old @lines).with_item_at(at, Line {
      ..was,
      pull: Pull { reason: result, is_confirmed: true },
    })

  // It takes effect once. The deposit is open, and only a damaged core is left, as a new one.
  claim succeeds
    and if was.is_unconfirmed() {
      @are_free(tag, was.offer.deposit.id)
        and @deposits.get(was.offer.deposit.id) == was.offer.deposit
        and match result {
          :lost => not @cores.has(tag)
          :damaged => @cores.get(tag) is some(core)
            and core.part == was.offer.core.part
            and core.condition is :damaged
            and not @refused_by_first.has(core)
            and every line in @lines { line.offer.core != core }
        }
    } else {
      identical(self, old self)
    }

  claim succeeds and if was.is_unconfirmed() { @is_as_pulled(tag, result) }
  claim @keeps_other_cores(old self, tag)

  pull = @lines[at].pull else panic("only a pulled line is cancelled")

  // Another run got its answer first, and by now the tag and the deposit may be in a new claim.
  if pull.is_confirmed { return pull.reason }

  offer = @lines[at].offer
  @lines[at].pull = Pull { ..pull, is_confirmed: true }
  free_holds(edit @core_holders, edit @deposit_holders, offer)
  @discard(offer.core.tag)
  if pull.reason is :damaged {
    _ = @scan(Scan { ..offer.core.as_scanned(), condition: :damaged })
  }

  pull.reason
}

// ## Writing off

// Gives up this much of a shipped core's credit, in place of any earlier write-off. Returns the
// amount that was claimed for it.
pub fn Ledger.write_off(edit self, number: Int, tag: Code, amount: Money) -> Money {
  claim succeeds == any line in old @lines {
    line.claim_number == number
      and line.offer.core.tag == tag
      and line.is_on_slip()
      and @claims[number - 1].shipped is not none
      and 0 <= amount <= line.offer.amount
  }

  claim @lines.size == (old @lines).size and every at, line in old @lines {
    if succeeds
        and line.claim_number == number
        and line.offer.core.tag == tag
        and line.is_on_slip() {
      @lines[at] == Line { ..line, written_off: amount } and result == line.offer.amount
    } else {
      @lines[at] == line
    }
  }

  if not 1 <= number <= @claims.size { fail Refused.unknown_claim }
  at = @lines.find_where(
    line => line.claim_number == number and line.offer.core.tag == tag and line.is_on_slip()
  ) else fail Refused.not_on_slip(tag, number)
  if @claims[number - 1].shipped is none { fail Refused.not_shipped(number) }

  claimed = @lines[at].offer.amount
  if not 0 <= amount <= claimed { fail Refused.bad_write_off(claimed) }
  @lines[at].written_off = amount
  claimed
}

// ## First refusal

pub fn Ledger.may_offer(self, core: Core, supplier: Supplier) -> Bool {
  match supplier {
    :first => not @refused_by_first.has(core)
    :second => @refused_by_first.has(core)
  }
}

// Records that the first supplier won't take a core, which it says in a verdict or when it's asked.
// The core may have been discarded while the supplier was being asked, and then nothing changes.
pub fn Ledger.record_refusal(edit self, core: Core) {
  claim every other: Core {
    @refused_by_first.has(other)
      == ((old @refused_by_first).has(other) or (other == core and @cores.get(core.tag) == core))
  }

  if @cores.get(core.tag) == core { _ = @refused_by_first.add(core) }
}
