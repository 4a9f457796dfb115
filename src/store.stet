// Keeps the ledger in a file.
import error
import io
import json
import ./ledger { Ledger }

pub type Store { folder: Path, may_start: Bool }

pub data NoLedger { folder: Text }

// Fails unless there's a ledger, so that the wrong folder can't pass for one with nothing to do.
pub fn Store.open(folder: Path) -> Store {
  store = Store { folder, may_start: false }
  if io.stat(store.ledger_file()) is none { fail store.no_ledger() }
  store
}

// If there's no ledger, the first change starts one.
pub fn Store.open_or_start(folder: Path) -> Store { Store { folder, may_start: true } }

pub fn Store.load(self) -> Ledger {
  saved = io.read(@ledger_file()) catch io.Error { reason: :missing, .. } {
    if not @may_start { fail @no_ledger() }
    return Ledger()
  }

  decode(saved)
}

// Applies `action` to the ledger and saves it, while other runs wait. Nothing is saved if it fails.
pub fn Store.change<T: Owned, E>(self, action: fn(edit Ledger) -> T fails E) -> T {
  if @may_start { io.make_folders(@folder) }
  _lock = io.lock("{@folder}/")
  var books = @load()
  outcome = action(edit books)
  io.save(@ledger_file(), json.encode(books))
  outcome
}

// Waits until no other run is filing claims, so that one can't withdraw a claim that another is
// still sending. It doesn't lock the ledger, so a slow supplier never holds up the counter.
pub fn Store.take_filing_turn(self) -> io.Lock {
  io.make_folders("{@folder}/filing")

  // A wait with no end would log advice to end the other run, which is most likely just busy.
  var is_told = false
  loop {
    return io.lock("{@folder}/filing/", wait: 10s) catch io.Error { reason: :busy, .. } {
      if not is_told {
        io.print_error("cores: waiting for another run to finish filing")
      }

      is_told = true
      continue
    }
  }
}

fn Store.ledger_file(self) -> Path { "{@folder}/ledger.json" }

fn Store.no_ledger(self) -> NoLedger { NoLedger { folder: @folder.display() } }

fn decode(saved: [u8]) -> Ledger {
  json.decode_saved<Ledger>(saved) catch e { fail error.other("the ledger is damaged: {e}") }
}
