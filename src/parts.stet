// The things that the store keeps track of: worn parts, and the deposits that they can reclaim.
import json { Json }
import time

// The first supplier has first refusal on every core.
pub type Supplier = first | second

// A part number, or the tag on a core. It's kept in capitals, so that typing it in another case
// doesn't make it another part.
pub type Code = Text where is_code(it)

pub const code_rule: Str = "a tag or part number has to be plain ASCII, and can't be blank"

fn is_code(text: Str) -> Bool {
  not text.is_empty() and text.bytes.all(byte => byte is ' '..='~' and byte is not 'a'..='z')
}

// Reads a code as it was typed or scanned.
pub fn read_code(text: Str) -> Code? { Code.of(normalized(text)) }

// Spells a tag or a part number as the ledger does, whoever wrote it.
pub fn normalized(text: Str) -> Text { text.trim().upper_ascii() }

pub type Condition = sound | damaged

// What the counter says about a worn part. The tag is the label that it puts on this one unit.
pub data Scan is Json { tag: Code, part: Code, condition: Condition }

// A worn part on record. The serial number tells it from a discarded one that had the same tag, so
// that what a supplier said of that one doesn't apply. It's 0 if it was saved before cores had one.
pub data Core is Json { tag: Code, part: Code, condition: Condition, serial: Size = 0 }

pub fn Core.as_scanned(self) -> Scan { Scan { tag: @tag, part: @part, condition: @condition } }

pub type Money = Decimal(2)

// The upper bound only keeps totals from overflowing.
pub type DepositAmount = Money where 0 < it <= 1_000_000

// The reference is the supplier's own name for the deposit, such as an invoice and line number.
pub data DepositId is Json { supplier: Supplier, reference: Text }

// What the store paid on top of one rebuilt part. It's refunded in full up to and including the day
// `return_by`.
pub data Deposit is Json { id: DepositId, part: Code, amount: DepositAmount, return_by: time.Date }

pub fn Deposit.is_expired(self, today: time.Date) -> Bool { today > @return_by }

expect read_code(" al-1042 ") == "AL-1042"
expect read_code("0a 10/4.2_r") == "0A 10/4.2_R"
expect read_code(" ") is none
expect read_code("AL\t1042") is none
