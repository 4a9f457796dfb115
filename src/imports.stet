// Reads the CSV files that the store's other systems export.
import csv
import time
import ./interchange { Interchange }
import ./parts { Code, Condition, Deposit, DepositAmount, DepositId, Scan, Supplier }

pub data BadFile { message: Text }

data ScanRow is csv.Csv { tag: Text, part: Text, condition: Condition }

// Reads a handheld scanner's batch.
pub fn read_scans(text: Str) -> List<Scan> {
  var scans = List<Scan>()
  each_row<ScanRow>(text, (row, line) => {
    scans.push(Scan {
      tag: code(row.tag, line),
      part: code(row.part, line),
      condition: row.condition,
    })
  })

  scans
}

data PurchaseRow is csv.Csv {
  supplier: Supplier,
  reference: Text,
  part: Text,
  deposit: DepositAmount,
  return_by: time.Date,
}

// Reads one deposit from each row. A repeated reference is refused, since it may stand for a second
// unit whose deposit would otherwise be lost.
pub fn read_purchases(text: Str) -> List<Deposit> {
  var deposits = Map<DepositId, Deposit>()
  each_row<PurchaseRow>(text, (row, line) => {
    if row.reference.is_empty() { fail bad_line(line, "the reference is blank") }
    id = DepositId { supplier: row.supplier, reference: row.reference }
    if deposits.has(id) { fail bad_line(line, "{id.reference} is listed twice") }
    deposits[id] = Deposit {
      id,
      part: code(row.part, line),
      amount: row.deposit,
      return_by: row.return_by,
    }
  })

  deposits.values()
}

data InterchangeRow is csv.Csv { group: Text, part: Text }

// The case of a group's name doesn't matter, but a message spells it as the file does.
pub fn read_interchange(text: Str) -> Interchange {
  var group_of = Map<Code, Text>()
  each_row<InterchangeRow>(text, (row, line) => {
    if row.group.is_empty() { fail bad_line(line, "the group is blank") }
    part = code(row.part, line)
    if group_of.get(part) is some(earlier) and not earlier.equals_no_case_ascii(row.group) {
      fail bad_line(line, "{part} is already in the group {earlier}")
    }

    group_of[part] = row.group
  })

  for _, edit group in group_of { group = group.upper_ascii() }
  Interchange { group_of }
}

fn each_row<Row: csv.Csv + Owned>(text: Str, handle: fn(Row, Int) fails BadFile) {
  {
    var reader = csv.named_reader(text, ',')
    reader.rename_columns(name => name.trim())

    // Without this, any file of one line would pass for an empty table, and replace the real one.
    for name in csv.column_names<Row>() {
      if not reader.names.has(name) { fail bad_line(1, "there's no column called {name}") }
    }

    while reader.next() {
      handle(reader.decode<Row>(csv.RecordOptions { trim_cells: true }), reader.line)
    }
  } catch failure {
    fail match failure {
      csv.ParseError(e) => BadFile { message: "{e}" }
      csv.RecordError(e) => BadFile { message: "{e}" }
      BadFile(bad) => bad
    }
  }
}

fn code(cell: Str, line: Int) -> Code {
  parts.read_code(cell) else fail bad_line(line, parts.code_rule)
}

fn bad_line(line: Int, problem: Str) -> BadFile { BadFile { message: "line {line}: {problem}" } }
