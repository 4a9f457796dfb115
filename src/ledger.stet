// Everything that the store has on record. The fields can only be changed in this module.
import json { Json }
import ./parts { Code, Core }

pub type Ledger { pub readonly cores: Map<Code, Core> = Map() }
  claim every tag, core in @cores { core.tag == tag }

pub Ledger is Json { is_saved = true }

pub fn Ledger.new() -> Ledger { Ledger {} }

// Why a change was refused.
pub type Conflict = tag_in_use(Core) | unknown_tag(Code)

pub Conflict is Shown {
  fn text(self) -> Text {
    match self {
      :tag_in_use(core) => "{core.tag} is already the tag of a {core.condition.name} {core.part}"
      :unknown_tag(tag) => "no core has the tag {tag}"
    }
  }
}

// ## Cores

// Returns false if this core has been scanned already. A scan that disagrees with the first is
// refused, so that scanning a damaged core twice can't make it a sound one.
pub fn Ledger.scan(edit self, core: Core) -> Bool {
  if @cores.get(core.tag) is some(known) {
    if known != core { fail Conflict.tag_in_use(known) }
    return false
  }

  @cores[core.tag] = core
  true
}

// Forgets a core that was scrapped, or scanned by mistake.
pub fn Ledger.discard(edit self, tag: Code) {
  if not @cores.has(tag) { fail Conflict.unknown_tag(tag) }
  @cores.retain((other, _) => other != tag)
}

// Returns the cores that are waiting to be claimed, in the order they were scanned.
pub fn Ledger.shelf(self) -> List<Core> { @cores.values() }
