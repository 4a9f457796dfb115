// Everything that the store has on record. The fields can only be changed in this module.
import json { Json }
import ./interchange { Interchange }
import ./parts { Code, Core, Deposit, DepositId, Supplier }

pub type Ledger {
  pub readonly cores: Map<Code, Core> = Map(),
  pub readonly deposits: Map<DepositId, Deposit> = Map(),
  interchanges: Map<Supplier, Interchange> = Map(),
}
  claim every tag, core in @cores { core.tag == tag }
  claim every id, deposit in @deposits { deposit.id == id }

pub Ledger is Json { is_saved = true }

pub fn Ledger.new() -> Ledger { Ledger {} }

// Why a change was refused.
pub type Conflict = tag_in_use(Core) | unknown_tag(Code)

pub Conflict is Shown {
  fn text(self) -> Text {
    match self {
      :tag_in_use(core) => "{core.tag} is already the tag of a {core.condition.name} {core.part}"
      :unknown_tag(tag) => "no core has the tag {tag}"
    }
  }
}

// ## Cores

// Returns false if this core has been scanned already. A scan that disagrees with the first is
// refused, so that scanning a damaged core twice can't make it a sound one.
pub fn Ledger.scan(edit self, core: Core) -> Bool {
  if @cores.get(core.tag) is some(known) {
    if known != core { fail Conflict.tag_in_use(known) }
    return false
  }

  @cores[core.tag] = core
  true
}

// Forgets a core that was scrapped, or scanned by mistake.
pub fn Ledger.discard(edit self, tag: Code) {
  if not @cores.has(tag) { fail Conflict.unknown_tag(tag) }
  @cores.retain((other, _) => other != tag)
}

// Returns the cores that are waiting to be claimed, in the order they were scanned.
pub fn Ledger.shelf(self) -> List<Core> { @cores.values() }

// ## Deposits

// Adds a deposit or corrects it. Returns false if it's on record just like this already.
pub fn Ledger.record_deposit(edit self, deposit: Deposit) -> Bool {
  if @deposits.get(deposit.id) == deposit { return false }
  @deposits[deposit.id] = deposit
  true
}

// Returns the deposits that are waiting for a core.
pub fn Ledger.open_deposits(self) -> List<Deposit> { @deposits.values() }

// ## Interchange tables

pub fn Ledger.interchange(self, supplier: Supplier) -> Interchange {
  @interchanges.get(supplier) else Interchange {}
}

pub fn Ledger.replace_interchange(edit self, supplier: Supplier, take latest: Interchange) {
  @interchanges[supplier] = latest
}
