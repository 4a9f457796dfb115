// Opening claims, and recording what the suppliers answer.
part of ledger

// ## Claims

// Starts a claim that holds the offers' cores and deposits. The matcher only proposes the offers,
// and each is checked here.
pub fn Ledger.open_claim(
  edit self,
  key: Str,
  supplier: Supplier,
  today: time.Date,
  offers: [Offer],
) -> Claim {
  claim result.supplier == supplier and @claims == old @claims + [result]
  claim result.key == key and result.date == today and result.state is :unanswered
  claim @lines.size == (old @lines).size + offers.size
  claim every at, offer in offers {
    @lines[(old @lines).size + at] == Line { claim_number: result.number, offer }
  }

  claim every offer in offers {
    offer.date == today
      and (old self).interchange(supplier).allows(offer.core.part, offer.deposit.part)
  }

  // However the first supplier refused a core, it's only offered to the second from then on.
  claim every offer in offers { (supplier is :second) == @refused_by_first.has(offer.core) }

  opened = Claim { number: @claims.size + 1, key, supplier, date: today }
  @claims.push(opened)
  for offer in offers { @add_line(opened, offer) }
  opened
}

fn Ledger.add_line(edit self, opened: Claim, offer: Offer) {
  require @claims.get(opened.number - 1) == opened, opened.shipped is none
  require offer.deposit.id.supplier == opened.supplier, offer.date == opened.date
  require @cores.get(offer.core.tag) == offer.core, not @core_holders.has(offer.core.tag)
  require @deposits.get(offer.deposit.id) == offer.deposit,
    not @deposit_holders.has(offer.deposit.id)
  require @interchange(opened.supplier).allows(offer.core.part, offer.deposit.part)
  require @may_offer(offer.core, opened.supplier)

  @core_holders[offer.core.tag] = @lines.size
  @deposit_holders[offer.deposit.id] = @lines.size
  @lines.push(Line { claim_number: opened.number, offer })
}

// Records the supplier's answer, and frees the cores and deposits of the lines that it didn't
// accept.
pub fn Ledger.settle(edit self, number: Size, answer: Answer) {
  require 1 <= number <= @claims.size, @claims[number - 1].state is :unanswered

  claim @claims == (old @claims).with_item_at(number - 1, Claim {
    ..(old @claims)[number - 1],
    state: answer.state(),
  })

  // Each of the claim's open lines gets its own verdict, and no other line changes.
  claim every at, line in old @lines {
    if line.claim_number == number and line.outcome is :unanswered {
      @lines[at].outcome == answer.outcome(line.offer.core.tag)
    } else {
      @lines[at] == line
    }
  }

  // A core only comes to count as refused if it's in a claim to the first supplier, and the answer
  // to that claim says that it is.
  claim every core in @refused_by_first {
    (old @refused_by_first).has(core)
      or (@claims[number - 1].supplier is :first
        and (any line in old @lines { line.claim_number == number and line.offer.core == core })
        and answer is :decided(_, verdicts)
        and verdicts.get(core.tag) is some(:rejected(:core_refused)))
  }

  @claims[number - 1].state = answer.state()
  for at in 0..@lines.size {
    if @lines[at].claim_number == number and @lines[at].outcome is :unanswered {
      @settle_line(at, answer.outcome(@lines[at].offer.core.tag))
    }
  }
}

fn Ledger.settle_line(edit self, at: Size, outcome: Outcome) {
  require at < @lines.size, @lines[at].outcome is :unanswered
  require @claims[@lines[at].claim_number - 1].shipped is none

  // A refusal is only recorded on the first supplier's word. The second's would add nothing today,
  // since its cores are refused already, so no claim about the result could notice it.
  claim before Ledger.record_refusal(books, core) {
    books.claims[books.lines[at].claim_number - 1].supplier is :first
      and books.lines[at].outcome is :rejected(:core_refused)
      and books.lines[at].offer.core == core
  }

  @lines[at].outcome = outcome
  offer = @lines[at].offer
  if not @lines[at].is_live() { free_holds(edit @core_holders, edit @deposit_holders, offer) }

  if outcome is :rejected(:core_refused) and offer.deposit.id.supplier is :first {
    @record_refusal(offer.core)
  }
}

pub fn Ledger.lines_of(self, number: Size) -> List<Line> {
  @lines.filter(line => line.claim_number == number)
}

pub fn Ledger.offers_of(self, number: Size) -> List<Offer> {
  @lines_of(number).map(line => line.offer)
}

// ## What live lines hold

// No live line holds this core or this deposit.
pub spec fn Ledger.are_free(self, tag: Code, id: DepositId) -> Bool {
  not @core_holders.has(tag) and not @deposit_holders.has(id)
}

// Frees the core and the deposit of a line that has just stopped being live. It isn't a method,
// because the ledger's claims don't hold again until it has returned.
fn free_holds(
  edit core_holders: Map<Code, Size>,
  edit deposit_holders: Map<DepositId, Size>,
  offer: Offer,
) {
  _ = core_holders.swap_remove(offer.core.tag)
  _ = deposit_holders.swap_remove(offer.deposit.id)
}

// ## First refusal

pub fn Ledger.may_offer(self, core: Core, supplier: Supplier) -> Bool {
  match supplier {
    :first => not @refused_by_first.has(core)
    :second => @refused_by_first.has(core)
  }
}

// Records that the first supplier won't take a core, which it says in a verdict or when it's asked.
// The core may have been discarded while the supplier was being asked, and then nothing changes.
pub fn Ledger.record_refusal(edit self, core: Core) {
  claim every other: Core {
    @refused_by_first.has(other)
      == ((old @refused_by_first).has(other) or (other == core and @cores.get(core.tag) == core))
  }

  if @cores.get(core.tag) == core { _ = @refused_by_first.add(core) }
}
