# Reviews

## 2027-01-08, of ea06f1f

### What was tried
The built program, against fake suppliers over real sockets:
- Odd CSV files, tags, amounts, dates and time zones, and the edges of `prune`, `ship` and `write-off`.
- The same file twice, and a ledger that's cut short, linked, or replaced during a call.
- Lost, trickling, busy and redirected replies, odd cursors, and credits that are taken back.
- About 6,700 random commands, four at a time, with kills and lost replies. Nothing was claimed twice.
- 200,000 cores with 400,000 deposits (filed in 4 s), one group of 5,000 parts (1.5 s), and one core
  facing 2,000 closed deposits (11 s).

Nothing panicked, and no saved data was lost.

### Bugs
**1. An old batch gets a lost core claimed again, at full value.** D1 and D2 are on-time deposits of
80.00 on ALT-1 at the first supplier, which accepts everything. batch.csv has T1 and T2, sound ALT-1s.

    cores scan-batch batch.csv
    cores file                    # claim 1 has both
    cores pull T1 lost            # confirmed
    cores scan-batch batch.csv    # "Cores: 1 new, 1 already scanned.", and only T2 is named
    cores file                    # "Claim 2 to the first supplier: 1 of 1 accepted, for 80.00."

The right answer is no new claim for T1, or at least a warning that names it. README.md says that "an
old batch is harmless", and the ticket in 5a053a1 that it "must stay harmless". Instead, every command
exits with 0, slip 2 lists a core that the store has reported lost, and a real core that's scanned
next finds D1 taken. A core that was scrapped with `discard` comes back in the same way. This is where
two rules meet: the other is that a discarded core's tag can be used for a new core.

**2. Correcting a deposit doesn't always lift its rejection (minor).** Import
`first,D1,ALT-1,80.00,2027-01-05`, scan T1 as ALT-1, and have the supplier reject it as `wrong_part`.
Then prune, import `first,D1,ALT-1,85.00,2027-02-07`, and file. By NOTES.md, T1 should be offered
against D1 again: "Correcting the record lifts it", and rejections apply "unless the row was
corrected". The program makes no claim, and says "Nothing more can be claimed. Cores on the shelf: 1."
API.md's row for `wrong_part` agrees with the program, so the owner may prefer to change the notes.

### For the owner to decide
These follow the written rules, but can hurt the store. Each was seen in the built program.
- **A core can be claimed twice** after a backup is restored, or when a withdrawal goes to the wrong
  supplier's URL. Both runs exit with 0.
- **One unconfirmed pull stops all claims to its supplier,** even for a deposit on its last day.
- **Five disputed invoices keep a core from a sixth, good one,** and do so again the next day.
- **The first supplier wins even when it pays less.** A deposit that expired 700 days ago was claimed
  for 40.00, while one for 80.00 at the second had a day left.
- **A damaged core can take the last deposit from a sound one.** The sound one was matched to a closed
  deposit and stayed on the shelf, so the store got 40.00 and not 80.00.
- **`prune` doesn't warn of a waiting core.** It took a deposit that a core on the shelf could have
  claimed for 40.00.
- **An old purchases file undoes corrections,** as well as bringing back pruned deposits, and only
  prints a count. A deposit whose date had been extended got its old date back, and `prune` took it.
- **After `pull T1 damaged`, a batch that has T1's old row is refused whole,** with any new cores in it.
  README.md says that a tag in a live claim counts as already scanned, and that `scan` names the claim.
  Both are only so if the part and the condition agree with the record.
- **Repeating a pull can cancel a good claim.** `pull T1 damaged` exited with 3, and `file` confirmed
  it and claimed T1 again. Running the pull again, as exit code 3 advises, cancelled the new line.
- **Shipping the wrong claim can't be undone,** and its cores can then never be pulled.
- **Closed deposits cost a claim each.** One core facing 240 of them made 240 claims in one run, and
  each stays as a row in the status.

## 2027-01-08, of 718aa4d

### What was tried
The built program again, on what the review above doesn't list:
- 150 random histories of 90 steps, over many days, beside a separate model of the rules. The two agreed
  on all 2,590 claims, and on the inquiries, slips, credit differences and pruning.
- Midnight during a claim, a retry and an inquiry. A new scan and a new table during a call. Signals,
  and one filing waiting for another.
- Odd command lines, URLs and tokens. An untrusted certificate, chunked replies, dropped keep-alive
  connections, and replies with the wrong types or control characters.
- Full or closed output, a save that fails, piped input, an older ledger, and a ledger.json that isn't ours.
- Scanning during a long filing on a ledger of 30,000 cores (0.3 s at most), and README.md's release build.

Not tried: HTTPS with a trusted certificate, and two accounts sharing a ledger.

### Bugs
No new one was found. The code hasn't changed, so the two above are still open.

### For the owner to decide
These break no written rule, but can hurt the store. Each was seen in the built program, worst first.
- **One stuck pull or claim at the first supplier also keeps new cores from the second.** The first
  answered one cancellation with 409, and was otherwise working. `file` exited with 3 and never asked it
  about T2, whose only deposit was at the second, on its last day. An unanswered claim does the same.
  NOTES.md's "The other supplier still does" is only so for cores that were refused already.
- **A refusal outlasts a new purchase.** With three ALT-1 cores and one deposit at the second supplier,
  the first was asked about all three, and refused them. Two ALT-1 purchases from the first were then
  imported, and the two spare cores weren't offered. The status lists both cores and both deposits,
  with no sign of why they don't match.
- **A refused core can leave a good one with the worse deposit.** D1 is on time, D2 has expired, and both
  are 80.00. T1 was refused against D1, and T2 accepted against D2 for 40.00. D1 stayed open.
- **One disputed invoice sets off a claim for each waiting core, every day.** 200 cores and one such
  deposit made 200 claims a day, even after it had expired. Each stays in the status. On a ledger of
  30,000 cores, one run took 44 s. The limit of five is for each core, so it doesn't help.
- **Nothing in an unanswered claim can be corrected before it's filed again.** After a refused connection,
  `pull`, `discard` and `scan --damaged` were all refused for a cracked core. The next `file` withdrew the
  claim and at once claimed that core at full value, so it has to be pulled afterwards. In the same way,
  a deposit whose date had been extended was claimed at half. A purchases file with that row is refused
  whole, with any new deposits in it, even after the claim has shipped.
- **A scan in the wrong folder starts a second ledger, and doesn't say so.** `file` then succeeds in both
  folders, and the core is never claimed.
- **A deposit that the supplier didn't know yet is never tried again.** `deposit_closed` also means
  "unknown", as for an invoice that's posted late. Importing the same row again doesn't reopen it.
- **A small difference from API.md blocks a supplier until it's mended there.** With `"rma": 88`, or a
  number as a reason, the claim stays unanswered. One memo with no `claim_key`, such as a rebate, stops
  that supplier's whole comparison. These exit with 3, and name the field.
- **Ditto marks swallow a row.** In a batch with an extra `note` column, T2's and T3's notes were each `"`.
  That's valid CSV for one cell, so T3 was never scanned, and only the count showed it.
- **A group's name depends on its case,** though a part number doesn't. `Alt 90A` and `alt 90A` made two
  groups with no warning, and the core stayed on the shelf.
- **The supplier's own reason is dropped.** `invoice_disputed` is printed as "no known reason", and isn't
  saved, so the store can't tell what to take up with the supplier.
- **A part payment is never overdue.** 0.01 of 80.00 was only `short`, 200 days after shipping.
