// Packing and shipping a claim, and writing off what it won't be paid.
part of ledger

// ## Shipping

// Returns the lines on a claim's packing slip, and fails if it has none.
pub fn Ledger.slip_lines(self, number: Int) -> List<Line> {
  if not 1 <= number <= @claims.size { fail Refused.unknown_claim }
  match @claims[number - 1].state {
    :unanswered => fail Refused.claim_unanswered
    :withdrawn => fail Refused.nothing_accepted
    :decided(_) => {}
  }

  lines = @lines_of(number)
  if not lines.any(line => line.outcome is :accepted) { fail Refused.nothing_accepted }
  packed = lines.filter(line => line.is_on_slip())
  if packed.is_empty() { fail Refused.all_pulled }
  packed
}

// Records the day that a claim left, and returns it. If none is given, a claim that has shipped
// keeps its date, and any other leaves today.
pub fn Ledger.ship(edit self, number: Int, given: time.Date?, today: time.Date) -> time.Date {
  claim if fails { identical(self, old self) }
  claim if succeeds {
    filed = (old @claims)[number - 1]
    result == (given else filed.shipped else today)
      and (result <= today or (given is none and filed.shipped == result))
      and @claims == (old @claims).with_item_at(number - 1, Claim { ..filed, shipped: result })
      and any line in @lines { line.claim_number == number and line.is_on_slip() }
  }

  _ = @slip_lines(number)
  edit filed = @claims[number - 1]
  if given is none and filed.shipped is some(kept) { return kept }

  date = given else today
  if date < filed.date { fail Refused.shipped_before_claim(filed.date) }
  if date > today { fail Refused.after_today(date) }
  filed.shipped = date
  date
}

// ## Writing off

// Gives up this much of a shipped core's credit, in place of any earlier write-off. Returns the
// amount that was claimed for it.
pub fn Ledger.write_off(edit self, number: Int, tag: Code, amount: Money) -> Money {
  claim succeeds == any line in old @lines {
    line.claim_number == number
      and line.offer.core.tag == tag
      and line.is_on_slip()
      and @claims[number - 1].shipped is not none
      and 0 <= amount <= line.offer.amount
  }

  claim @lines.size == (old @lines).size and every at, line in old @lines {
    if succeeds
        and line.claim_number == number
        and line.offer.core.tag == tag
        and line.is_on_slip() {
      @lines[at] == Line { ..line, written_off: amount } and result == line.offer.amount
    } else {
      @lines[at] == line
    }
  }

  if not 1 <= number <= @claims.size { fail Refused.unknown_claim }
  at = @lines.find_where(
    line => line.claim_number == number and line.offer.core.tag == tag and line.is_on_slip()
  ) else fail Refused.not_on_slip(tag, number)
  if @claims[number - 1].shipped is none { fail Refused.not_shipped(number) }

  claimed = @lines[at].offer.amount
  if not 0 <= amount <= claimed { fail Refused.bad_write_off(claimed) }
  @lines[at].written_off = amount
  claimed
}
