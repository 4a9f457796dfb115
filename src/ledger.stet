// Everything that the store has on record. The fields can only be changed in this module. This file
// has the rules that every change keeps, and each part has the changes for one subject.
part ledger/cores, ledger/deposits, ledger/claiming, ledger/pulling, ledger/shipping

import json { Json }
import time
import ./claims { Answer, Cancellation, Claim, Line, Outcome, Pull, PullReason }
import ./interchange { Interchange }
import ./parts { Code, Core, Deposit, DepositId, Money, Scan, Supplier }
import ./pricing { Offer }

// A saved ledger is tested against the claims below in order, so the first that it breaks is the
// one that's reported.
pub type Ledger {
  pub readonly cores: Map<Code, Core> = Map(),
  pub readonly deposits: Map<DepositId, Deposit> = Map(),
  interchanges: Map<Supplier, Interchange> = Map(),
  pub readonly claims: List<Claim> = [],
  // The lines of every claim, oldest first. None is ever removed.
  pub readonly lines: List<Line> = [],
  // The position of the live line that holds each core, and each deposit.
  core_holders: Map<Code, Size> = Map(),
  deposit_holders: Map<DepositId, Size> = Map(),
  // A refusal is of one core, so it doesn't pass to the next one that's scanned with its tag.
  pub readonly refused_by_first: Set<Core> = Set(),
  last_serial: Size = 0,
  // The row of each core that was discarded, by hand or by a pull, since this has been recorded.
  discarded: Set<Scan> = Set(),
}
  // Each record is kept under its own tag, id or number.
  claim every tag, core in @cores { core.tag == tag }
  claim every id, deposit in @deposits { deposit.id == id }
  claim every at, filed in @claims { filed.number == at + 1 }

  // ## Cores

  // No core on record, even a discarded one, has a serial number that's still to be given out.
  claim every _, core in @cores { core.serial <= @last_serial }
  claim every core in @refused_by_first { core.serial <= @last_serial }
  claim every line in @lines { line.offer.core.serial <= @last_serial }

  // No row that has been scanned is ever forgotten, and one that's retired stays so.
  claim every method {
    every _, core in old @cores {
      @is_present(core.as_scanned()) or @discarded.has(core.as_scanned())
    }
  }
  claim every method {
    every row in old @discarded { @discarded.has(row) }
  }

  // Only a scan, a discard or a confirmation changes a core, or retires a row.
  claim every method except [scan, scan_batch, discard, confirm_pull] {
    identical(@cores, old @cores)
  }
  claim every method except [discard, confirm_pull] { identical(@discarded, old @discarded) }

  // ## Deposits

  // Only pruning forgets a deposit.
  claim every method except [prune] {
    every id, _ in old @deposits { @deposits.has(id) }
  }

  // ## Claims and their lines

  // Each line belongs to a claim that was made to its deposit's supplier.
  claim every line in @lines {
    1 <= line.claim_number <= @claims.size
      and @claims[line.claim_number - 1].supplier == line.offer.deposit.id.supplier
  }

  // No line is lost or rewritten, and an answer is final.
  claim every method {
    (old @lines).size <= @lines.size and every at, line in old @lines {
      @lines[at].offer == line.offer
        and @lines[at].claim_number == line.claim_number
        and (line.outcome is :unanswered or @lines[at].outcome == line.outcome)
    }
  }

  // Nor is a claim.
  claim every method {
    (old @claims).size <= @claims.size and every at, filed in old @claims {
      @claims[at] == Claim { ..filed, state: @claims[at].state, shipped: @claims[at].shipped }
        and (filed.state is :unanswered or @claims[at].state == filed.state)
        and (filed.shipped is none or @claims[at].shipped is not none)
    }
  }

  // Only an answer or a confirmation can free what a line holds, and only an answer can close a
  // claim. Each of these methods says what it changes.
  claim every method except [settle, settle_line, pull, confirm_pull, write_off] {
    every at, line in old @lines { @lines.get(at) == line }
  }
  claim every method except [settle, ship] {
    every at, filed in old @claims { @claims.get(at) == filed }
  }

  // ## Shipping

  // Only a decided claim ships, and not before it was filed.
  claim every filed in @claims {
    if filed.shipped is some(date) { filed.state is :decided(_) and date >= filed.date }
  }

  // Once a claim has shipped, no line joins it, and none joins or leaves its slip.
  claim every method {
    every at, line in @lines {
      if (old @claims).get(line.claim_number - 1)?.shipped is not none {
        (old @lines).get(at) is some(was)
          and was.outcome == line.outcome
          and (was.pull is none) == (line.pull is none)
      }
    }
  }

  // ## Pulling

  // Only an accepted core is pulled.
  claim every line in @lines { line.pull is none or line.outcome is :accepted }

  // No pull is lost, and its confirmation is final.
  claim every method {
    every at, line in old @lines {
      if line.pull is some(pull) {
        @lines.get(at)?.pull is some(now) and (not pull.is_confirmed or now == pull)
      }
    }
  }

  // ## Writing off

  // Only a shipped core is written off, and for no more than was claimed.
  claim every line in @lines {
    line.written_off == 0
      or (0 < line.written_off <= line.offer.amount
        and line.is_on_slip()
        and @claims[line.claim_number - 1].shipped is not none)
  }

  // ## What live lines hold

  // A live line is the one holder of its core and its deposit, and has them as they're on record.
  claim every at, line in @lines {
    if line.is_live() {
      @core_holders.get(line.offer.core.tag) == at
        and @deposit_holders.get(line.offer.deposit.id) == at
        and @cores.get(line.offer.core.tag) == line.offer.core
        and @deposits.get(line.offer.deposit.id) == line.offer.deposit
    }
  }

  // Nothing stays held once its line has been rejected or withdrawn, or its pull confirmed.
  claim every tag, at in @core_holders {
    at < @lines.size and @lines[at].is_live() and @lines[at].offer.core.tag == tag
  }
  claim every id, at in @deposit_holders {
    at < @lines.size and @lines[at].is_live() and @lines[at].offer.deposit.id == id
  }

  // ## First refusal

  // The second supplier's claims only have cores that the first has refused.
  claim every line in @lines {
    if line.offer.deposit.id.supplier is :second { @refused_by_first.has(line.offer.core) }
  }
  claim every method except [settle, settle_line, record_refusal] {
    identical(@refused_by_first, old @refused_by_first)
  }

pub Ledger is Json { is_saved = true }

pub fn Ledger.new() -> Ledger { Ledger {} }

pub proof fn nothing_is_claimed_twice(books: Ledger, a: Size, b: Size) {
  require a < b < books.lines.size
  require books.lines[a].is_with_supplier(), books.lines[b].is_with_supplier()
  claim books.lines[a].offer.core.tag != books.lines[b].offer.core.tag
  claim books.lines[a].offer.deposit.id != books.lines[b].offer.deposit.id
}

// Why the ledger turns down a request.
pub type Refused =
  | unknown_tag(Code)
  | tag_in_use(Core)
  | tag_in_claim(Code, claim_number: Size)
  | core_claimed(Code)
  | deposit_claimed(DepositId)
  | after_today(time.Date)
  | unknown_claim
  | claim_unanswered
  | nothing_accepted
  | all_pulled
  | shipped_before_claim(filed: time.Date)
  | not_accepted(Code)
  | core_shipped(Code, claim_number: Size)
  | already_damaged(Code, claim_number: Size)
  | not_on_slip(Code, claim_number: Size)
  | not_shipped(claim_number: Size)
  | bad_write_off(claimed: Money)

pub Refused is Shown {
  fn text(self) -> Text {
    match self {
      :unknown_tag(tag) => "no core has the tag {tag}"
      :tag_in_use(core) => "{core.tag} is already the tag of a {core.condition.name} {core.part}"
      :tag_in_claim(tag, number) => claimed_tag_notice(tag, number)
      :core_claimed(tag) => "{tag} is in a live claim"
      :deposit_claimed(id) => "the deposit {id.reference} is in a live claim, so it can't change"
      :after_today(date) => "{date} is after today"
      :unknown_claim => "there's no such claim"
      :claim_unanswered => "the supplier hasn't answered that claim, so don't ship it yet"
      :nothing_accepted => "the supplier accepted no core in that claim"
      :all_pulled => "every accepted core in that claim was pulled"
      :shipped_before_claim(filed) =>
        "that claim can't have shipped before it was filed, on {filed}"
      :not_accepted(tag) => "no supplier has accepted {tag}"
      :core_shipped(tag, number) => "{tag} has shipped in claim {number}"
      :already_damaged(tag, number) => "{tag} is already claimed as damaged in claim {number}"
      :not_on_slip(tag, number) => "{tag} isn't on the slip of claim {number}"
      :not_shipped(number) => "claim {number} hasn't shipped"
      :bad_write_off(claimed) => "a write-off has to be from 0.00 to the {claimed} that was claimed"
    }
  }
}
