// Taking an accepted core out of its claim.
part of ledger

// The tag's record is as a confirmed pull for this reason leaves it.
pub spec fn Ledger.is_as_pulled(self, tag: Code, reason: PullReason) -> Bool {
  match reason {
    :lost => not @cores.has(tag)
    :damaged => @cores.get(tag)?.condition == :damaged
  }
}

// Takes an accepted core off its slip, or replaces the reason for a pull that's unconfirmed. The
// line stays live.
pub fn Ledger.pull(edit self, tag: Code, reason: PullReason) -> Cancellation {
  claim succeeds == any line in old @lines {
    line.offer.core.tag == tag
      and line.outcome is :accepted
      and if line.pull is some(earlier) {
        not earlier.is_confirmed
      } else {
        @claims[line.claim_number - 1].shipped is none
          and (reason is :lost or line.offer.core.condition is :sound)
      }
  }

  claim if fails { identical(self, old self) }
  claim if succeeds {
    pulled = Line { ..(old @lines)[result.at], pull: Pull { reason, is_confirmed: false } }
    result.tag == tag
      and @cancellation(result.at) == result
      and @lines == (old @lines).with_item_at(result.at, pulled)
  }

  // Repeating a pull that has taken effect takes nothing off a slip, whatever was claimed since.
  claim if (old self).is_as_pulled(tag, reason) {
    every at, line in old @lines { @lines[at].is_on_slip() == line.is_on_slip() }
  }

  if not @cores.has(tag) { fail Refused.unknown_tag(tag) }
  at = @core_holders.get(tag) else fail Refused.not_accepted(tag)
  line = @lines[at]
  if line.outcome is not :accepted { fail Refused.not_accepted(tag) }
  if line.is_on_slip() and @claims[line.claim_number - 1].shipped is not none {
    fail Refused.core_shipped(tag, line.claim_number)
  }

  if line.is_on_slip() and reason is :damaged and line.offer.core.condition is :damaged {
    fail Refused.already_damaged(tag, line.claim_number)
  }

  @lines[at].pull = Pull { reason, is_confirmed: false }
  @cancellation(at) else panic("that line has just been pulled")
}

// This supplier has confirmed every pull from its claims.
pub spec fn Ledger.has_confirmed_pulls(self, supplier: Supplier) -> Bool {
  every line in @lines {
    if line.offer.deposit.id.supplier == supplier and line.pull is some(pull) { pull.is_confirmed }
  }
}

// Returns none unless there's a pulled line at this position.
pub fn Ledger.cancellation(self, at: Size) -> Cancellation? {
  line = try @lines.get(at)
  if line.pull is none { return none }
  filed = @claims[line.claim_number - 1]
  Cancellation { at, supplier: filed.supplier, claim_key: filed.key, tag: line.offer.core.tag }
}

pub fn Ledger.unconfirmed_pulls(self, supplier: Supplier) -> List<Cancellation> {
  claim every pulled in result {
    pulled.supplier == supplier and @cancellation(pulled.at) == pulled
  }

  claim if result.is_empty() { @has_confirmed_pulls(supplier) }

  var found = List<Cancellation>()
  for at, line in @lines {
    if line.is_unconfirmed() and line.offer.deposit.id.supplier == supplier {
      found.push(@cancellation(at) else panic("that line was pulled"))
    }
  }

  found
}

// Records that the supplier has cancelled a pulled line, and returns the reason that stands.
pub fn Ledger.confirm_pull(edit self, at: Size) -> PullReason {
  spec was = (old @lines)[at]
  spec tag = was.offer.core.tag
  claim succeeds and was.pull?.reason == result
  claim succeeds
    and @lines == (old @lines).with_item_at(at, Line {
      ..was,
      pull: Pull { reason: result, is_confirmed: true },
    })

  // It takes effect once. The deposit is open, and only a damaged core is left, as a new one.
  claim succeeds
    and if was.is_unconfirmed() {
      @are_free(tag, was.offer.deposit.id)
        and @deposits.get(was.offer.deposit.id) == was.offer.deposit
        and match result {
          :lost => not @cores.has(tag)
          :damaged => @cores.get(tag) is some(core)
            and core.part == was.offer.core.part
            and core.condition is :damaged
            and not @refused_by_first.has(core)
            and every line in @lines { line.offer.core != core }
        }
    } else {
      identical(self, old self)
    }

  claim succeeds and if was.is_unconfirmed() { @is_as_pulled(tag, result) }
  claim @keeps_other_cores(old self, tag)

  pull = @lines[at].pull else panic("only a pulled line is cancelled")

  // Another run got its answer first, and by now the tag and the deposit may be in a new claim.
  if pull.is_confirmed { return pull.reason }

  offer = @lines[at].offer
  @lines[at].pull = Pull { ..pull, is_confirmed: true }
  free_holds(edit @core_holders, edit @deposit_holders, offer)
  @discard(offer.core.tag)
  if pull.reason is :damaged {
    _ = @scan(Scan { ..offer.core.as_scanned(), condition: :damaged })
  }

  pull.reason
}
