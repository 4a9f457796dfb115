# The suppliers' API

Both suppliers speak this API, and src/suppliers.stet is the only code that knows it. Every call has
a bearer token, and is safe to repeat. Only a 2xx response with a body as described here is an
answer. After anything else, the program assumes that the supplier may have acted on the call. A tag
in a response may be in any case.

## Filing a claim

    PUT /claims/KEY
    {"number": 7, "date": "2027-03-01", "lines": [
      {"core": "T1", "part": "ALT-1042", "condition": "sound", "deposit": "INV-501/1", "cents": 8000}]}

The supplier decides a claim once, and gives the same answer whenever it gets that key again. The
answer has one verdict for each line, `accepted` or `rejected`, and an RMA number for the return. A
supplier takes a claim of any size, and rejects a bad line by itself, so claims aren't split.

    {"state": "decided", "rma": "R-88", "lines": [
      {"core": "T1", "verdict": "rejected", "reason": "wrong_part"}]}

| Reason | It means | What the program does |
|-|-|-|
| `deposit_closed` | The deposit is unknown or already refunded | Leaves that deposit, and rematches the core |
| `wrong_part` | This core isn't taken for the part that was bought | Rematches it to a purchase of another part number |
| `core_refused` | The supplier won't take this core at all | Doesn't offer it to that supplier again |
| Any other | | Shows the reason, rematches the core to any other deposit, and may try this one again the next day. After five of these in a day, the core waits for the next |

## Withdrawing a claim that got no answer

    POST /claims/KEY/withdrawal

If the supplier has decided the claim, the decision stands, and is the answer. Otherwise it answers
`{"state": "withdrawn"}`, even for a key that it has never seen, and from then on gives that answer
to a `PUT` of the key too. That's what makes it safe to use the cores again.

## Cancelling a core that was pulled

    POST /claims/KEY/cancellation
    {"core": "T1"}

This takes one accepted core out of a claim, and opens its deposit again. The only answer names that
core, and it's the same however often the call is made.

    {"cancelled": "T1"}

## Asking the first supplier about a core

    POST /inquiries
    {"cores": [{"core": "T2", "part": "STR-77", "condition": "damaged"}]}

This is for cores that have a deposit to try at the second supplier, and none today at the first. It
claims nothing. The first supplier lists those that it won't take, and only they may go to the second.
As after `core_refused`, they aren't offered to the first again.

    {"refused": ["T2"]}

## Listing credits

    GET /credits
    GET /credits?after=CURSOR

    {"credits": [{"id": "CM-1", "claim_key": "KEY", "core": "T1", "cents": 8000}], "next": "CURSOR"}

The pages hold every credit memo on the account, and the last has no `next`. A core may have several
memos, and a negative one takes money back. No memo is for more than 1,000,000.00 either way.
If a cursor repeats, or 1,000 pages in a row have no new memo and still name a next, the list isn't
an answer.
