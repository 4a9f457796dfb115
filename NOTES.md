# Notes

## Open questions
None.

## Rules that must always hold
These are about one ledger and the right suppliers. README.md gives the limits.

1. No core is in two live claims, and no deposit is either. A claim's line is live from the moment
   it's written until the supplier rejects or withdraws it, or confirms that it's pulled.
2. The second supplier never hears of a core until the first has said that it won't take it. Silence,
   a timeout or an error isn't a refusal.
3. A damaged core or an expired deposit is never claimed at full value, and a sound core on time is
   never claimed for less.
4. A core is only matched to a deposit on the same part or an interchangeable one, and the deposit
   that's about to expire goes first.
5. No claim that a supplier may have received is forgotten, whatever crashes or times out.
6. A packing slip lists exactly the cores that the supplier accepted and that weren't pulled.
7. Every difference between the credits received and those expected is shown.
8. Filing comes to an end, whatever the suppliers answer.
9. No core is offered to a supplier again on a day when that supplier has rejected it five times for
   no known reason.
10. When filing succeeds, no core is left on the shelf with an open deposit that the rules allow it
    to try.
11. A command that needs a ledger never succeeds without one.
12. A pulled core and its deposit are never claimed again until the supplier has confirmed, and no
    pull is forgotten, whatever crashes or times out.
13. Once a claim has shipped, its slip never changes.
14. A write-off hides only its own amount: anything paid or taken back later still shows.
15. A deposit that's still on time is never pruned.
16. Pruning changes no core, no packing slip and no expected credit.
17. Importing a batch again always succeeds, and adds or changes no core, if it has been imported since
    the program began to retire rows.
18. Repeating a pull never takes a core out of a second claim, unless someone has scanned it anew.

## Other rules
These are the ones that neither SPEC.md nor README.md gives.

### Scans and imports
- Tags and part numbers are ASCII, and their case doesn't matter. A deposit's reference is exact, and
  its amount is from 0.01 to 1,000,000.00.
- A file with a bad row imports nothing. A reference that's listed twice for one supplier is a bad
  row, and so is a part number in a second group.
- A scan that disagrees with its tag's present core is refused, unless it's a retired row in a batch.
  To correct one, discard it first.
- A batch lists its skipped and claimed tags once each, in the order of each tag's first row. A tag
  that's both is listed as skipped.
- A core in a live claim can't be discarded or changed, even while its pull is unconfirmed.

### Matching and pricing
- Sound cores are matched before damaged ones. Within each, a core that a rejection has left with
  fewer choices goes first, and then the one that was scanned first. Matches aren't swapped to get
  more money, or to place one more core.
- Of two deposits with the same last day, the larger is used first. An expired deposit is only used
  when no other is left for the core, and then the most recently expired goes first.
- The first supplier is a fixed one. So a deposit at the second can expire while a core goes to the
  first, even at a reduced value.
- Half and quarter values are rounded down to the cent.

### Rejections
- A deposit that its supplier has closed stays in the status, marked as closed, until it's corrected
  or pruned.
- `wrong_part` rules out that core against that part number, so correcting a deposit's amount or date
  doesn't lift it.
- A rejection for no known reason counts for the day of its claim, even if it's heard of later.
  Correcting the deposit lifts it, though it still counts toward the core's five for the day.
- An unknown reason is shown when its answer arrives, and isn't saved. It's cut to its first 60
  characters (code points), with `?` for each that isn't printable ASCII. A missing or empty one gets
  no brackets.

### Filing
- With each supplier, filing follows up an unanswered claim, then the unconfirmed pulls, including any
  that are made during the run, and then makes new claims. All of a round's lines go in one claim.
- Filing goes back to the first supplier if a scan, an import, midnight or the second supplier's
  answers have made a new match during the run.
- The first supplier is asked, once in each filing, about each core that has an open deposit to try at
  the second and none at the first. That's the test even while the first gets no claims. An inquiry
  isn't an offer, so it includes a core that the first has rejected five times that day.
- A core that isn't refused when it's asked about stays on the shelf. The advice is to take up its
  rejection if the first has rejected it that day for no known reason, in any run, and otherwise to
  look for its purchase.
- A claim is tried up to three times, and never on a later run. Until it has a proper answer, it can't
  be released by hand, and its supplier gets no new claim. A later run withdraws it, and if it never
  arrived, its cores are matched and priced afresh.
- A supplier that leaves a claim or a pull unanswered, or withdraws a new claim, isn't called again in
  that run, except that the first still gets its inquiry. The other supplier still gets its claims, but
  filing then ends without going back to the first. A withdrawn claim's cores go back on the shelf.

### Pulls, credits and pruning
- A pull goes by the tag. So once a damaged core has been pulled and claimed again, pulling that tag
  as lost takes it out of the new claim.
- If two runs follow up one pull at once, it takes effect once, and both print the reason that stood.
- A credit for anything but a core on a slip is shown as not expected, even if its claim is still
  unanswered or its pull is unconfirmed. So is one for a core that's written off in full. The
  comparison covers every claim ever filed.
- A core whose credits add up to 0.00 counts as unpaid, so it's not shipped, due or overdue. One
  that's partly paid is short, even before it ships.
- A negative write-off is refused. An amount with a fraction of a cent is a wrong command line.
- A deposit in an unanswered claim or an unconfirmed pull isn't open, so `prune` keeps it and doesn't
  count it. If the supplier's answer frees it, the next `prune` takes it.
