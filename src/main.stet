// cores [--data FOLDER] COMMAND
//
// Reclaims the deposits on worn parts that go back to their suppliers. README.md has the commands.
import cli
import error
import io
import system
import ./ledger
import ./parts { Code, Core }
import ./reports
import ./store { Store }

// Reclaims the deposits on worn parts (cores) that go back to their suppliers.
data Options {
  folder: cli.File?,  // where the ledger is kept (default: data)
  command: Command,
}

Options is cli.Cli { folder as "--data FOLDER", command as "COMMAND" }

type Command =
  | scan(tag: Text, part: Text, ScanOptions)  // put a core on the shelf
  | discard(tag: Text)                        // forget a core that's scrapped or wrongly scanned
  | status                                    // list what's on record

data ScanOptions is cli.Cli {
  damaged: Bool,  // the core is cracked, seized or incomplete
}

// The user asked for something that can't be done.
data Refused { message: Text }

const exit_refused: u8 = 1
const exit_cannot_run: u8 = 2

fn main() -> u8 {
  options = cli.read<Options>("cores") catch e { return cli.report(e) }
  store = Store(options.folder?.path() else "data")
  run(store, options.command) catch failure {
    return match failure {
      Refused(refused) => report(exit_refused, refused.message)
      ledger.Conflict(conflict) => report(exit_refused, "{conflict}")
      io.Error(e) => report(exit_cannot_run, "{e}")
      error.Error(e) => report(exit_cannot_run, e.operator_message())
    }
  }

  0
}

fn report(exit_code: u8, message: Str) -> u8 {
  io.report(exit_code, "cores: {system.unquoted_line(message)}")
}

fn run(store: Store, command: Command) {
  match command {
    :scan(tag, part, options) => scan(store, tag, part, options.damaged)
    :discard(tag) => discard(store, code_argument(tag))
    :status => io.write_stdout(reports.status(store.load()))
  }
}

fn code_argument(text: Str) -> Code {
  parts.read_code(text) else fail Refused { message: "a tag or part number has to be plain ASCII" }
}

fn scan(store: Store, tag: Str, part: Str, is_damaged: Bool) {
  core = Core {
    tag: code_argument(tag),
    part: code_argument(part),
    condition: if is_damaged { :damaged } else { :sound },
  }

  is_new = store.change((edit books) => books.scan(core))
  verb = if is_new { "Scanned" } else { "Already scanned" }
  Console.print("{verb} {core.tag}, a {core.condition.name} {core.part}.")
}

fn discard(store: Store, tag: Code) {
  store.change((edit books) => books.discard(tag))
  Console.print("Discarded {tag}.")
}
