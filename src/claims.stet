// A claim asks one supplier to refund some deposits. It has a line for each core.
import json { Json }
import time
import ./parts { Code, Money, Supplier }
import ./pricing { Offer }

// The store knows a claim by its number, and the supplier by its key. The key is random, so that a
// ledger restored from a backup can't give a new claim the name of an old one.
pub data Claim is Json {
  number: Size,
  key: Text,
  supplier: Supplier,
  date: time.Date,
  state: State = :unanswered,
  shipped: time.Date? = none,
}

// The supplier may or may not have received an unanswered claim. `rma` is its number for the return
// of the cores that it accepted.
pub type State = unanswered | decided(rma: Text) | withdrawn

// The outcome is what the supplier decided, and stays so even if the core is pulled.
pub data Line is Json {
  claim_number: Size,
  offer: Offer,
  outcome: Outcome = :unanswered,
  pull: Pull? = none,
  // The part of the offer's amount that the store has given up.
  written_off: Money = 0,
}

pub type Outcome = unanswered | accepted | rejected(Reason) | withdrawn

// Only `core_refused` is a refusal of the core. The others turn down one match.
pub table Reason | description: Str {
  core_refused   | "core refused"
  wrong_part     | "wrong part for this deposit"
  deposit_closed | "deposit unknown or already refunded"
  unexplained    | "no known reason"
}

pub Reason is Json { unexplained as "other" }  // Saved ledgers spell it so.

// The store has taken an accepted core out of its claim.
pub data Pull is Json { reason: PullReason, is_confirmed: Bool }

pub type PullReason = lost | damaged

// What a supplier is asked in order to confirm a pull. `at` is the line's position in the ledger.
pub data Cancellation { at: Size, supplier: Supplier, claim_key: Text, tag: Code }

// A live line holds its core and its deposit, so that no other line can use them.
pub fn Line.is_live(self) -> Bool {
  @outcome is :unanswered or @is_on_slip() or @is_unconfirmed()
}

// For all that the store knows, the supplier still has this line in a claim.
pub spec fn Line.is_with_supplier(self) -> Bool {
  @outcome is :unanswered | :accepted and not (@pull is some(pull) and pull.is_confirmed)
}

pub fn Line.is_on_slip(self) -> Bool { @outcome is :accepted and @pull is none }

// The core has been pulled, but the supplier may still have it in the claim.
pub fn Line.is_unconfirmed(self) -> Bool { @pull is some(pull) and not pull.is_confirmed }

// A supplier's final word on a claim. The verdicts are by the cores' tags.
pub type Answer = decided(rma: Text, verdicts: Map<Code, Verdict>) | withdrawn

// `words` is the supplier's own reason, if it gave one. It's shown, and isn't saved.
pub type Verdict = accepted | rejected(KnownReason) | unexplained(words: Text?)

pub type KnownReason = Reason where it is not :unexplained

pub fn Answer.outcome(self, tag: Code) -> Outcome {
  claim (result is :withdrawn) == (self is :withdrawn)
  claim if self is :decided(_, verdicts) {
    (result is :accepted and verdicts.get(tag) == :accepted)
      or (verdicts.get(tag) is some(:rejected(reason)) and result == :rejected(reason))
      or (verdicts.get(tag) is some(:unexplained(_)) and result is :rejected(:unexplained))
  }

  :decided(_, verdicts) = self else return :withdrawn
  match verdicts.get(tag) else panic("an answer has a verdict for each line of its claim") {
    :accepted => :accepted
    :rejected(reason) => :rejected(reason)
    :unexplained(_) => :rejected(:unexplained)
  }
}

// Returns the supplier's own words, if it gave any for this core's unexplained rejection.
pub fn Answer.words(self, tag: Code) -> Str? {
  :decided(_, verdicts) = self else return none
  some(:unexplained(some(words))) = verdicts.get(tag) else return none
  words
}

pub fn Answer.state(self) -> State {
  match self {
    :decided(rma, _) => :decided(rma)
    :withdrawn => :withdrawn
  }
}
