// Finding the ledger, starting one, and leaving alone one that can't be read.
import server/scenarios {
  CommandResult, Peers, main_host, read_file, remove_file, run_command, start_command, wait,
  write_file,
}
import ../fake_suppliers { Suppliers }
import ../main {
  accept_one_of_two, at_the_store, buy, cores, saved_ledger, slow_replies_from, without_settings,
}

with scenarios
with Peers = Suppliers {}

// ## The ledger's folder

const no_ledger = CommandResult { exit_code: 2, stderr: "cores: there's no ledger in dta\n" }

test "a misspelled folder is an error, until a scan starts a ledger there" {
  at_the_store(() => {
    accept_one_of_two()
    for command in ["file", "discard T2", "status"] {
      expect run_command("--data dta {command}") == no_ledger
    }

    expect cores("--data dta scan T9 ALT-1") == "Scanned T9, a sound ALT-1.\n"
    expect cores("--data dta status") == """
      Cores on the shelf: 1
      Tag  Part   Condition
      T9   ALT-1  sound

      Open deposits: none

      Claims: none

      """
  })
}

test "without a ledger, a command that needs one says so first, and creates nothing" {
  without_settings(() => {
    other_file = each("notes.txt", "dta/notes.txt", "dta")
    write_file(other_file, "not a ledger")
    before = main_host().edit_disk(disk => (disk.files.keys(), disk.is_folder("dta")))
    for command in [
      "file",
      "credits",
      "status",
      "slip 1",
      "discard T1",
      "discard Té",
      "ship 1",
      "pull T1 lost",
      "write-off 1 T1 0",
      "prune",
      "prune --before 2099-01-01",
    ] {
      expect run_command("--data dta {command}") == no_ledger
      expect run_command(command).stderr == "cores: there's no ledger in data\n"
    }

    expect main_host().edit_disk(disk => (disk.files.keys(), disk.is_folder("dta"))) == before
    expect not main_host().edit_disk(disk => disk.is_folder("dta/filing"))
  })
}

test "a scan or an import starts a ledger" {
  at_the_store(() => {
    (command, contents) = each(
      ("scan T1 ALT", ""),
      ("scan-batch in.csv", "tag,part,condition\nT1,ALT,sound"),
      ("purchases in.csv", "supplier,reference,part,deposit,return_by\nfirst,D1,ALT,80,2027-03-31"),
      ("interchange first in.csv", "group,part\nG,ALT"),
    )
    write_file("in.csv", contents)
    _ = cores("--data new {command}")
    expect cores("--data new file").starts_with("Nothing more can be claimed.")
  })
}

test "a run whose ledger is removed while it waits for a supplier doesn't succeed or start another" {
  at_the_store(() => {
    _ = buy(["second,E1,ALT,80,2027-03-10"])
    _ = cores("scan T1 ALT")
    slow_replies_from("first")
    waiting = start_command(each("file", "credits"))
    wait(1s)

    remove_file("data/ledger.json")
    expect waiting.wait_for_exit(5m) == 2 and read_file("data/ledger.json") is none
  })
}

// ## A ledger that can't be read

test "a damaged ledger is reported and left alone" {
  at_the_store(() => {
    _ = cores("scan T1 ALT-1")
    write_file("data/ledger.json", `{"cores": `)
    ran = run_command("scan T2 ALT-1")
    expect ran.exit_code == 2 and ran.stderr.contains("the ledger is damaged")
    expect saved_ledger() == `{"cores": `
  })
}

test "a ledger that a newer version saved is left alone" {
  at_the_store(() => {
    _ = cores("scan T1 ALT-1")
    newer = saved_ledger().replace(`"serial":`, `"bin":7,"serial":`)
    write_file("data/ledger.json", newer)
    ran = run_command("scan T2 ALT-1")
    expect ran.exit_code == 2 and ran.stderr.contains("a newer one may have saved it")
    expect saved_ledger() == newer
  })
}
