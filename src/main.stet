// cores [--data FOLDER] COMMAND
//
// Reclaims the deposits on worn parts that go back to their suppliers. README.md has the commands.
import cli
import error
import io
import json
import settings
import system
import time
import zone
import ./calendar
import ./claims { PullReason }
import ./credits
import ./filing
import ./imports
import ./ledger { Ledger, Refused }
import ./matching
import ./parts { Code, Money, Scan, Supplier }
import ./reports
import ./store { NoLedger, Store }
import ./suppliers { Api, NoAnswer, Unfinished }

// A claim is saved before it's sent, so a crash can't lose one that a supplier has received.
claim before Api.submit(_, filed, offers) {
  last filing.save_next_step returned :submit(draft)
    and draft.filed == filed
    and draft.offers == offers
}

// So is a pull.
claim before Api.cancel(_, pulled) {
  any io.save(_, contents, _) returned _ {
    any json.encode<Ledger>(books) returned encoded {
      encoded.bytes == contents and books.cancellation(pulled.at) == pulled
    }
  }
}

// A supplier gets no new claim until it has confirmed every pull.
claim before Ledger.open_claim(books, _, supplier, _, _) { books.has_confirmed_pulls(supplier) }

// No core goes to a supplier again on a day when it has had five rejections for no known reason.
claim before Ledger.open_claim(books, _, supplier, today, offers) {
  every offer in offers {
    matching.unexplained_count(books.lines, offer.core, supplier, today) < 5
  }
}

// A claim only goes to its own supplier, and only the first is asked about other cores.
claim before Api.submit(api, filed, _) { api.supplier == filed.supplier }
claim before Api.withdraw(api, filed, _) { api.supplier == filed.supplier }
claim before Api.cancel(api, pulled) { api.supplier == pulled.supplier }
claim before Api.ask_refusals(api, _) { api.supplier is :first }

claim never uses network except [
  Api.submit,
  Api.withdraw,
  Api.cancel,
  Api.ask_refusals,
  Api.credits,
  Api.from_env,
]

// What's recorded is the supplier's own answer, to that very claim.
claim before filing.record_answer(_, filed, _, answer) {
  (any Api.submit(_, sent, _) returned given { sent == filed and identical(given, answer) })
    or (any Api.withdraw(_, sent, _) returned given { sent == filed and identical(given, answer) })
}

claim before filing.record_refusals(_, refused) {
  last Api.ask_refusals returned given and given == refused
}

// A pull is only confirmed on its supplier's answer about that very line.
claim before Ledger.confirm_pull(books, at) {
  last Api.cancel(_, pulled) returned _ and books.cancellation(at) == pulled
}

claim never uses Ledger.settle except [filing.record_answer]
claim never uses Ledger.record_refusal except [filing.record_refusals, Ledger.settle_line]

// A supplier's credits are compared just as they were fetched.
claim before credits.comparison(_, supplier, received, _) {
  last Api.credits(api) returned given and api.supplier == supplier and given == received
}

// Pruning takes today from the calendar, whatever date it's given.
claim before Ledger.prune(_, _, today) { last calendar.today returned found and found == today }

// Nothing is written except under the ledger's lock.
claim never uses files except [files.read, Store.change, Store.take_filing_turn]

// Reclaims the deposits on worn parts (cores) that go back to their suppliers.
data Options {
  folder: cli.File?,  // where the ledger is kept (default: data)
  command: Command,
}

Options is cli.Cli { folder as "--data FOLDER", command as "COMMAND" }

type Command =
  | scan(tag: Text, part: Text, ScanOptions)  // put a core on the shelf
  | scan_batch(file: cli.File)  // put the cores in a CSV file on the shelf
  | discard(tag: Text)  // forget a core that's scrapped or wrongly scanned
  | purchases(file: cli.File)  // record the deposits in a CSV file
  | prune(PruneOptions)  // forget the open deposits that have expired
  | interchange(supplier: Supplier, file: cli.File)  // replace a supplier's interchange table
  | file  // match the cores, and claim their deposits
  | slip(number: Int)  // print a claim's packing slip
  | pull(tag: Text, reason: PullReason)  // take a lost or damaged core out of its claim
  | ship(number: Int, ShipOptions)  // record that a claim has left
  | credits  // compare the credits received with those expected
  | write_off(number: Int, tag: Text, amount: Money)  // give up some or all of a core's credit
  | status  // list what's on record

data ScanOptions is cli.Cli {
  damaged: Bool,  // the core is cracked, seized or incomplete
}

data PruneOptions {
  cutoff: time.Date?,  // only those whose last day is before this one (default: today)
}

PruneOptions is cli.Cli { cutoff as "--before DATE" }

data ShipOptions {
  on: time.Date?,  // the day that it left (default: today)
}

ShipOptions is cli.Cli { on as "--on DATE" }

// A tag or a part number on the command line breaks `parts.code_rule`.
data BadCode {}

const exit_refused: u8 = 1
const exit_cannot_run: u8 = 2
const exit_no_answer: u8 = 3

fn main() -> u8 {
  options = cli.read<Options>("cores") catch e { return cli.report(e) }
  run(options.folder?.path() else "data", options.command) catch failure {
    return match failure {
      BadCode(_) => report(exit_refused, parts.code_rule)
      imports.BadFile(bad) => report(exit_refused, "nothing was imported: {bad.message}")
      Refused(why) => report(exit_refused, "{why}")
      Unfinished(unfinished) => report(exit_no_answer, unfinished.message)
      NoLedger(missing) => report(exit_cannot_run, "there's no ledger in {missing.folder}")
      settings.Invalid(e) => report(exit_cannot_run, "{e}")
      zone.UnknownZone(e) => report(exit_cannot_run, "{e}")
      io.Error(e) => report(exit_cannot_run, "{e}")
      error.Error(e) => report(exit_cannot_run, e.operator_message())
    }
  }

  0
}

fn report(exit_code: u8, message: Str) -> u8 {
  io.report(exit_code, "cores: {system.unquoted_line(message)}")
}

fn run(folder: Path, command: Command) {
  // Any other command has to have read a saved ledger, in order to succeed or to save one.
  spec may_start = command is :scan(_, _, _) | :scan_batch(_) | :purchases(_) | :interchange(_, _)
  claim if succeeds { may_start or json.decode_saved<Ledger> returned _ }
  claim before io.save(_, _, _) { may_start or json.decode_saved<Ledger> returned _ }

  match command {
    :scan(tag, part, options) => scan(Store.open_or_start(folder), tag, part, options.damaged)
    :scan_batch(file) => scan_batch(Store.open_or_start(folder), file.path())
    :discard(tag) => discard(Store.open(folder), code_argument(tag))
    :purchases(file) => import_purchases(Store.open_or_start(folder), file.path())
    :prune(options) => prune(Store.open(folder), options.cutoff)
    :interchange(supplier, file) =>
      import_interchange(Store.open_or_start(folder), supplier, file.path())
    :file => file_claims(Store.open(folder))
    :slip(number) => io.write_stdout(reports.packing_slip(Store.open(folder).load(), number))
    :pull(tag, reason) => pull(Store.open(folder), code_argument(tag), reason)
    :ship(number, options) => ship(Store.open(folder), number, options.on)
    :credits => compare_credits(Store.open(folder))
    :write_off(number, tag, amount) =>
      write_off(Store.open(folder), number, code_argument(tag), amount)
    :status => print_status(Store.open(folder))
  }
}

fn code_argument(text: Str) -> Code { parts.read_code(text) else fail BadCode {} }

fn scan(store: Store, tag: Str, part: Str, is_damaged: Bool) {
  // A scan only succeeds if the ledger that's saved has that core, and it's free to be claimed.
  claim if succeeds {
    last json.encode<Ledger>(books) returned _
      and books.cores.has(parts.normalized(tag))
      and every line in books.lines {
        not (line.is_with_supplier() and line.offer.core.tag == parts.normalized(tag))
      }
  }

  scanned = Scan {
    tag: code_argument(tag),
    part: code_argument(part),
    condition: if is_damaged { :damaged } else { :sound },
  }

  is_new = store.change((edit books) => {
    is_added = books.scan(scanned)
    if books.claim_holding(scanned.tag) is some(number) {
      fail Refused.tag_in_claim(scanned.tag, number)
    }

    is_added
  })

  verb = if is_new { "Scanned" } else { "Already scanned" }
  Console.print("{verb} {scanned.tag}, a {scanned.condition.name} {scanned.part}.")
}

fn scan_batch(store: Store, file: Path) {
  scans = imports.read_scans(io.read_text(file))
  summary = store.change((edit books) => {
    (added, skipped) = books.scan_batch(scans)
    reports.batch_summary(books, scans, added, skipped)
  })

  Console.print(summary)
}

fn discard(store: Store, tag: Code) {
  store.change((edit books) => books.discard(tag))
  Console.print("Discarded {tag}.")
}

fn import_purchases(store: Store, file: Path) {
  deposits = imports.read_purchases(io.read_text(file))
  changed = store.change((edit books) => {
    var count = 0
    for deposit in deposits {
      if books.record_deposit(deposit) { count += 1 }
    }

    count
  })

  Console.print("Deposits: {changed} new or corrected, {deposits.size - changed} unchanged.")
}

fn prune(store: Store, cutoff: time.Date?) {
  claim never uses network

  local = calendar.local_zone()
  pruned = store.change((edit books) => {
    today = calendar.today(local)
    books.prune(cutoff else today, today)
  })

  worth: Money = pruned.sum(deposit => deposit.amount)
  Console.print("Pruned {pruned.size.with_noun("deposit")}, worth {worth}.")
}

fn import_interchange(store: Store, supplier: Supplier, file: Path) {
  latest = imports.read_interchange(io.read_text(file))
  store.change((edit books) => books.replace_interchange(supplier, latest))
  size = latest.group_of.size.with_noun("part number")
  Console.print("The {supplier.name} supplier's table now has {size}.")
}

fn file_claims(store: Store) {
  // Filing only succeeds if, at its last look at the ledger and the calendar, nothing was left.
  claim if succeeds {
    last Store.load returned books
      and last calendar.today returned today
      and every supplier: Supplier {
        matching.is_nothing_left(books, supplier, today) and books.has_confirmed_pulls(supplier)
      }
  }

  (first, second) = (Api.from_env(:first), Api.from_env(:second))
  left = filing.file_all(store, first, second, calendar.local_zone())
  Console.print("Nothing more can be claimed. Cores on the shelf: {left}.")
}

fn pull(store: Store, tag: Code, reason: PullReason) {
  // Without the supplier's settings, the change fails and the pull isn't saved.
  (pulled, api) = store.change((edit books) => {
    cancellation = books.pull(tag, reason)
    (cancellation, Api.from_env(cancellation.supplier))
  })

  filing.confirm_pull(store, api, pulled) catch NoAnswer(trouble) {
    trouble.warn(api.supplier)
    fail Unfinished { message: "{tag} is off the slip but unconfirmed, so run `cores file` later" }
  }
}

fn ship(store: Store, number: Int, given: time.Date?) {
  local = calendar.local_zone()
  (date, figures) = store.change((edit books) => {
    shipped = books.ship(number, given, calendar.today(local))
    (shipped, reports.slip_figures(books.slip_lines(number)))
  })

  Console.print("Claim {number} shipped on {date}: {figures}.")
}

fn compare_credits(store: Store) {
  local = calendar.local_zone()
  var is_complete = true
  for api in [Api.from_env(:first), Api.from_env(:second)] {
    received = api.credits() catch trouble {
      trouble.warn(api.supplier)
      is_complete = false
      continue
    }

    Console.print(credits.comparison(store.load(), api.supplier, received, calendar.today(local)))
  }

  if not is_complete { fail Unfinished { message: "the comparison is incomplete" } }
}

fn write_off(store: Store, number: Int, tag: Code, amount: Money) {
  claimed = store.change((edit books) => books.write_off(number, tag, amount))
  Console.print("Wrote off {amount} of {claimed} for {tag} in claim {number}.")
}

fn print_status(store: Store) {
  io.write_stdout(reports.status(store.load(), calendar.today(calendar.local_zone())))
}
