// Scanning cores onto the shelf, and discarding them.
part of ledger

spec fn Ledger.keeps_other_cores(self, earlier: Ledger, tag: Code) -> Bool {
  every other: Code {
    other == tag or @cores.get(other) == earlier.cores.get(other)
  }
}

// Returns false if this core has been scanned already. A scan that disagrees with the first is
// refused, so that scanning a damaged core twice can't make it a sound one.
pub fn Ledger.scan(edit self, scanned: Scan) -> Bool {
  claim if succeeds {
    @cores.get(scanned.tag) is some(core)
      and (core.part, core.condition) == (scanned.part, scanned.condition)
  }

  claim if (old @cores).has(scanned.tag) { identical(self, old self) }
  claim @keeps_other_cores(old self, scanned.tag)

  // A new core has never been refused or rejected, whatever became of an earlier one with its tag.
  claim if not (old @cores).has(scanned.tag) {
    succeeds
      and result
      and not @refused_by_first.has(@cores[scanned.tag])
      and every line in @lines { line.offer.core != @cores[scanned.tag] }
  }

  Scan { tag, part, condition } = scanned
  if @cores.get(tag) is some(known) {
    if known.as_scanned() != scanned { fail Refused.tag_in_use(known) }
    return false
  }

  @last_serial += 1
  @cores[tag] = Core { tag, part, condition, serial: @last_serial }
  true
}

// This row agrees with its tag's present core.
pub spec fn Ledger.is_present(self, row: Scan) -> Bool {
  @cores.get(row.tag) is some(core) and core.part == row.part and core.condition == row.condition
}

// A core with this row was discarded, or its pull was confirmed.
pub spec fn Ledger.is_retired(self, row: Scan) -> Bool {
  @discarded.has(row) or any line in @lines {
    line.pull is some(pull) and pull.is_confirmed and line.offer.core.as_scanned() == row
  }
}

pub spec fn Ledger.has_scanned(self, rows: [Scan]) -> Bool {
  every row in rows { @is_present(row) or @is_retired(row) }
}

// Scans a batch's rows, except for the retired ones that disagree with their tag's present core.
// Returns the number of new cores, and the tags of the rows that it skipped.
pub fn Ledger.scan_batch(edit self, rows: [Scan]) -> (Int, Set<Code>) {
  // A batch that has been imported once succeeds again, and changes nothing.
  claim if succeeds { @has_scanned(rows) }
  claim if (old self).has_scanned(rows) { succeeds and identical(self, old self) }

  // No batch changes a core, or brings back a retired one.
  claim every tag, core in old @cores { @cores.get(tag) == core }
  claim every tag, core in @cores {
    (old @cores).has(tag)
      or (rows.has(core.as_scanned()) and not (old self).is_retired(core.as_scanned()))
  }

  retired = @retired_rows()
  var added = 0, skipped = Set<Code>()
  for row in rows {
    if retired.has(row) and @cores.get(row.tag)?.as_scanned() != row {
      _ = skipped.add(row.tag)
    } else if @scan(row) {
      added += 1
    }
  }

  (added, skipped)
}

// An older ledger's confirmed pulls are only in its lines.
fn Ledger.retired_rows(self) -> Set<Scan> {
  claim every row: Scan { result.has(row) == @is_retired(row) }

  var rows = copy @discarded
  for line in @lines {
    if line.pull is some(pull) and pull.is_confirmed { _ = rows.add(line.offer.core.as_scanned()) }
  }

  rows
}

// Returns the number of the live claim that has this tag, if there is one.
pub fn Ledger.claim_holding(self, tag: Code) -> Size? {
  claim if result is some(number) {
    any line in @lines {
      line.is_live() and line.offer.core.tag == tag and line.claim_number == number
    }
  } else {
    every line in @lines { not (line.is_live() and line.offer.core.tag == tag) }
  }

  at = try @core_holders.get(tag)
  @lines[at].claim_number
}

// A claimed core may have shipped, so a scan of its tag may be of another core, which would never
// be claimed. The clerk is told this, whether the scan is refused or is in a batch that succeeds.
pub fn claimed_tag_notice(tag: Code, claim_number: Size) -> Text {
  "{tag} is in claim {claim_number}: if this is another core, give it a new tag"
}

// Forgets a core that was scrapped, or scanned by mistake, and retires its row.
pub fn Ledger.discard(edit self, tag: Code) {
  claim if succeeds { not @cores.has(tag) } else { identical(self, old self) }
  claim @keeps_other_cores(old self, tag)

  core = @cores.get(tag) else fail Refused.unknown_tag(tag)
  if @core_holders.has(tag) { fail Refused.core_claimed(tag) }
  _ = @discarded.add(core.as_scanned())
  @cores.retain((other, _) => other != tag)
}

// Returns the cores that are waiting to be claimed, in the order they were scanned.
pub fn Ledger.shelf(self) -> List<Core> {
  @cores.values().filter(core => not @core_holders.has(core.tag))
}
