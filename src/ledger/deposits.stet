// Recording and pruning deposits, and the tables of which parts can reclaim them.
part of ledger

// ## Deposits

// Adds a deposit or corrects it. Returns false if it's on record just like this already.
pub fn Ledger.record_deposit(edit self, deposit: Deposit) -> Bool {
  if @deposits.get(deposit.id) == deposit { return false }
  if @deposit_holders.has(deposit.id) { fail Refused.deposit_claimed(deposit.id) }
  @deposits[deposit.id] = deposit
  true
}

// Returns the deposits that are waiting for a core.
pub fn Ledger.open_deposits(self) -> List<Deposit> {
  @deposits.values().filter(deposit => not @deposit_holders.has(deposit.id))
}

// Forgets the open deposits whose last day is before the cutoff, and returns them. One that's in an
// unanswered claim or an unconfirmed pull is on no slip, but it stays too, since the supplier may
// still have it. Rejections are kept in the lines, so they apply if a deposit is imported again.
pub fn Ledger.prune(edit self, cutoff: time.Date, today: time.Date) -> List<Deposit> {
  claim fails == (cutoff > today)
  claim if fails { identical(self, old self) }

  // A deposit goes exactly if it's past the cutoff, and no supplier may have it in a claim.
  claim if succeeds {
    every id, deposit in old @deposits {
      @deposits.has(id)
        == (deposit.return_by >= cutoff
          or any line in @lines { line.is_with_supplier() and line.offer.deposit.id == id })
    }
  }

  // Whatever the cutoff, one that's still on time stays.
  claim every id, deposit in old @deposits {
    if today <= deposit.return_by { @deposits.get(id) == deposit }
  }

  // Nothing else changes. Slips and expected credits come from the claims and their lines alone.
  claim every id, deposit in @deposits { (old @deposits).get(id) == deposit }
  claim identical(self, Ledger { ..old self, deposits: @deposits })

  // It returns just those that went.
  claim if succeeds {
    every deposit: Deposit {
      result.has(deposit)
        == ((old @deposits).get(deposit.id) == deposit and not @deposits.has(deposit.id))
    }
  }

  if cutoff > today { fail Refused.after_today(cutoff) }

  pruned = @open_deposits().filter(deposit => deposit.is_expired(cutoff))
  ids = Set.of(pruned.map(deposit => deposit.id))
  prove every deposit in pruned { @deposits.get(deposit.id) == deposit }
  prove every id, deposit in @deposits {
    pruned.has(deposit) == (deposit.return_by < cutoff and not @deposit_holders.has(id))
  }

  prove every id, deposit in @deposits { ids.has(id) == pruned.has(deposit) }
  @deposits.retain((id, _) => not ids.has(id))
  pruned
}

// ## Interchange tables

pub fn Ledger.interchange(self, supplier: Supplier) -> Interchange {
  @interchanges.get(supplier) else Interchange {}
}

pub fn Ledger.replace_interchange(edit self, supplier: Supplier, take latest: Interchange) {
  // A supplier's table is only ever its own latest one.
  claim identical(@interchange(supplier), latest)
  claim every other: Supplier {
    other == supplier or identical(@interchange(other), (old self).interchange(other))
  }

  @interchanges[supplier] = latest
}
