// These tests run the real main on a simulated machine. Each begins on 2027-03-01 at 09:00 UTC.
import server/scenarios {
  CommandResult, check_all_or_nothing, check_concurrent, read_file, run_command, write_file,
}

with scenarios

fn at_the_store(scene: fn()) { scenarios.run(main, autostart: false, scene) }

// Runs a command that has to succeed, and returns what it printed.
fn cores(arguments: Str) -> Text {
  ran = run_command(arguments)
  expect ran.stderr == "" and ran.exit_code == 0
  ran.stdout
}

fn refusal(message: Str) -> CommandResult {
  CommandResult { exit_code: 1, stderr: "cores: {message}\n" }
}

// ## Scanning

test "scanned cores wait on the shelf" {
  at_the_store(() => {
    expect cores("status").contains("Cores on the shelf: none")
    expect cores("scan t1 alt-1") == "Scanned T1, a sound ALT-1.\n"
    expect cores("scan T2 STR-7 --damaged") == "Scanned T2, a damaged STR-7.\n"
    expect cores("status").contains("T1   ALT-1  sound\nT2   STR-7  damaged\n")
    expect cores("--data elsewhere status").contains("Cores on the shelf: none")
  })
}

test "a second scan never adds a core or changes one" {
  at_the_store(() => {
    _ = cores("scan T1 ALT-1 --damaged")
    expect cores("scan t1 ALT-1 --damaged") == "Already scanned T1, a damaged ALT-1.\n"
    expect run_command("scan T1 ALT-1") == refusal("T1 is already the tag of a damaged ALT-1")
    expect cores("status").contains("Cores on the shelf: 1")
  })
}

test "a wrong scan is corrected by discarding it" {
  at_the_store(() => {
    _ = cores("scan T1 ALT-1")
    expect cores("discard t1") == "Discarded T1.\n"
    expect run_command("discard T1") == refusal("no core has the tag T1")
    expect cores("scan T1 ALT-2") == "Scanned T1, a sound ALT-2.\n"
  })
}

test "a damaged ledger is reported and left alone" {
  at_the_store(() => {
    _ = cores("scan T1 ALT-1")
    write_file("data/ledger.json", `{"cores": `)
    ran = run_command("scan T2 ALT-1")
    expect ran.exit_code == 2 and ran.stderr.contains("the ledger is damaged")
    expect read_file("data/ledger.json") == `{"cores": `
  })
}

test "two counters can scan at once" {
  at_the_store(() => {
    check_concurrent("scan T1 ALT-1", each("scan T2 ALT-1", "scan T1 ALT-2"), reads: ["status"])
  })
}

test "whatever fails, a scan is saved whole or not at all" {
  at_the_store(() => {
    _ = cores("scan T1 ALT-1")
    check_all_or_nothing("scan T2 ALT-1", reads: ["status"])
  })
}
