// A supplier's table of the part numbers that it takes in place of each other.
import json { Json }
import ./parts { Code }

// Each listed part is in one group, and the parts in a group are interchangeable.
pub data Interchange is Json { group_of: Map<Code, Text> = Map() }

// Two parts are interchangeable exactly when their families are equal.
pub type Family = group(Text) | unlisted(Code)

pub fn Interchange.family(self, part: Code) -> Family {
  if @group_of.get(part) is some(group) { :group(group) } else { :unlisted(part) }
}

pub fn Interchange.allows(self, returned: Code, bought: Code) -> Bool {
  claim result
    == (returned == bought
      or (@group_of.has(returned) and @group_of.get(returned) == @group_of.get(bought)))

  @family(returned) == @family(bought)
}

test "a part stands in for itself and its group, and not for a part that's named like the group" {
  parts_table = Interchange { group_of: Map.of_pairs([("A1", "A"), ("A2", "A"), ("B1", "B")]) }
  expect parts_table.allows("A1", "A2") and parts_table.allows("Z", "Z")
  expect not parts_table.allows("A1", "B1") and not parts_table.allows("Y", "Z")
  expect not parts_table.allows("A", "A1")
}
