import ./samples { deposit }

fn purchases_problem(rows: Str) -> Text {
  _ = read_purchases("supplier,reference,part,deposit,return_by\n{rows}") catch bad {
    return bad.message
  }

  "no problem"
}

test "purchases are read by column name, and other columns are ignored" {
  text = "part,clerk,supplier,reference,return_by,deposit\r\n alt ,Ann,second,D1,2027-03-31,80\r\n"
  expect read_purchases(text) == [deposit("D1", supplier: :second)]
}

test "spaces around a heading are ignored, like those around any other cell" {
  expect read_scans("tag, part, condition \nT1, ALT, sound \n")
    == [Scan { tag: "T1", part: "ALT", condition: :sound }]
  expect read_scans("tag,part,condition, condition\nT1,ALT,sound,damaged\n") fails BadFile { .. }
}

test "a bad purchase is reported with its line" {
  row = each(
    "third,D2,ALT,80,2027-03-31",
    "first,,ALT,80,2027-03-31",
    "first,D2,,80,2027-03-31",
    "first,D2,ALT,0,2027-03-31",
    "first,D2,ALT,-80,2027-03-31",
    "first,D2,ALT,80.005,2027-03-31",
    "first,D2,ALT,1000000.01,2027-03-31",
    "first,D2,ALT,80,2027-02-30",
    "first,D2,ALT,80",
    "first,D1,ALT,80,2027-03-31",
  )
  expect purchases_problem("first,D1,ALT,80,2027-03-31\n{row}\n").contains("line 3")
}

test "the two suppliers may use the same reference" {
  expect purchases_problem("first,D1,A,1,2027-03-31\nsecond,D1,A,1,2027-03-31\n") == "no problem"
}

test "references that differ only in case are two deposits" {
  text = """
    supplier,reference,part,deposit,return_by
    first,d1,ALT,80,2027-03-31
    first,D1,ALT,80,2027-03-31
    """
  expect read_purchases(text) == [deposit("d1"), deposit("D1")]
}

test "a scan has to say whether the core is damaged" {
  expect read_scans("tag,part,condition\nt1,alt,damaged\n")
    == [Scan { tag: "T1", part: "ALT", condition: :damaged }]
  expect read_scans("tag,part,condition\nT1,ALT,\n") fails BadFile { .. }
  expect read_scans("tag,part\nT1,ALT\n") fails BadFile { .. }
}

test "a part can be in only one group" {
  expect read_interchange("group,part\nG,a1\nG,A2\nG,A1\n").allows("A1", "A2")
  expect read_interchange("group,part\nG,A1\nH,a1\n") fails BadFile {
    message: "line 3: A1 is already in the group G",
  }

  expect read_interchange("group,part\nAlt,A1\nStr,A1\n") fails BadFile {
    message: "line 3: A1 is already in the group Alt",
  }

  expect read_interchange("group,part\n,A1\n") fails BadFile { .. }
}

// Each row has one group's spellings. Only the letters A to Z have two cases here.
const spellings: [[Str; 3]; 5] = [
  ["Alt 90A", "alt 90A", "ALT 90a"],
  ["Alt 90Z", "alt 90z", "ALT 90Z"],
  ["Alt90A", "alt90a", "ALT90A"],
  ["Démarreur", "démarreur", "DéMARREUR"],
  ["DÉmarreur", "dÉmarreur", "DÉMARREUR"],
]

type Group = Int where 0 <= it < 5
type Spelling = Int where 0 <= it < 3

test "two parts are interchangeable exactly if they're in one group, however it's spelled" (
  rows: List<(Group, Spelling, Spelling?)>,
) {
  var text = "group,part\n"
  for n, (group, spelling, repeat) in rows {
    text.add("{spellings[group][spelling]},P{n}\n")
    if repeat is some(again) { text.add("{spellings[group][again]},p{n}\n") }
  }

  parts_table = read_interchange(text)
  for a, one in rows {
    for b, other in rows {
      expect parts_table.allows(samples.code("P{a}"), samples.code("P{b}")) == (one.0 == other.0)
    }
  }
}

test "a table can be emptied, but not by a file without headings" {
  expect read_interchange("group,part\n").group_of.is_empty()
  expect read_interchange("") fails BadFile { .. }
  expect read_interchange("G,A1\n") fails BadFile {
    message: "line 1: there's no column called group",
  }
}

test "no text makes a reader panic" (text: Text) {
  _ = purchases_problem(text)
  _ = read_scans("tag,part,condition\n{text}") catch _ { return }
}
