#!/usr/bin/env python3
# Runs the built program over real sockets, on many years of a busy store's cores at once. The
# program's path is in PROGRAM, and a free port in PORT.
import datetime
import os
import subprocess
import time

import stand_ins

CORES = int(os.environ.get("CORES", 30_000))
PARTS = 500


def number(name):
    return int(name[1:])


def rejection(core, reason):
    return {"core": core, "verdict": "rejected", "reason": reason}


class StrictSuppliers(stand_ins.Suppliers):
    """They check the store's rules, reject some lines, and lose some replies."""

    def __init__(self):
        super().__init__()
        # Every reply to a cancellation of these cores is lost.
        self.unconfirmed = set()
        # The first supplier rejects these cores for a reason of its own, and doesn't refuse them.
        self.on_hold = set()

        self.refused = set()
        self.taken = set()
        self.held_by = {}
        self.broken_rules = []

    # The first claim is carried out, but every reply to it is lost.
    def decide_claim(self, supplier, key, sent):
        answer = super().decide_claim(supplier, key, sent)
        return answer if sent["number"] > 1 else None

    # The first supplier refuses every tenth core, and has closed every seventh deposit.
    def decide_line(self, supplier, key, line):
        core, deposit = line["core"], (supplier, line["deposit"])
        if core in self.taken or deposit in self.taken:
            self.broken_rules.append(("claimed twice", line))
        if supplier == "second" and core not in self.refused:
            self.broken_rules.append(("not refused by the first", line))
        if line["cents"] != (4000 if line["condition"] == "damaged" else 8000):
            self.broken_rules.append(("wrong amount", line))

        if core in self.on_hold:
            return rejection(core, "account_on_hold")
        if supplier == "first" and number(core) % 10 == 0:
            self.refused.add(core)
            return rejection(core, "core_refused")
        if supplier == "first" and number(line["deposit"]) % 7 == 0:
            return rejection(core, "deposit_closed")

        self.taken.update([core, deposit])
        self.held_by[key, core] = [core, deposit]
        return super().decide_line(supplier, key, line)

    # This answer is larger than the HTTP client's usual limit of 16 MB.
    def withdraw(self, key):
        return {**super().withdraw(key), "padding": " " * (16 << 20)}

    def cancel(self, key, core):
        self.taken.difference_update(self.held_by.pop((key, core), []))
        return None if core in self.unconfirmed else super().cancel(key, core)

    def answer_inquiry(self, tags):
        refused = [tag for tag in tags if tag not in self.on_hold]
        self.refused.update(refused)
        return {"refused": refused}


suppliers = StrictSuppliers()
server = stand_ins.Server(suppliers, int(os.environ["PORT"]))
server.start()
os.environ.update(server.settings())


def cores(*arguments, exit_code=0):
    started = time.monotonic()
    ran = subprocess.run([os.environ["PROGRAM"], *arguments], capture_output=True, text=True)
    assert ran.returncode == exit_code, (arguments, ran.returncode, ran.stderr)
    print(f"{' '.join(arguments)}: {time.monotonic() - started:.2f} s")
    return ran.stdout


def write_csv(name, headings, rows):
    with open(name, "w") as file:
        file.write("\n".join([headings, *rows]) + "\n")
    return name


def purchase(supplier, n):
    return_by = datetime.date.today() + datetime.timedelta(days=2 + n % 365)
    return f"{supplier},D{n},NEW-{n % PARTS},80.00,{return_by}"


table = [f"G{n},{age}-{n}" for n in range(PARTS) for age in ["OLD", "NEW"]]
purchases = [purchase("first", n) for n in range(2 * CORES)] + [purchase("second", n) for n in range(0, CORES, 10)]
scans = [f"T{n},OLD-{n % PARTS},{'damaged' if n % 9 == 0 else 'sound'}" for n in range(CORES)]

cores("file", exit_code=2)
assert not os.path.exists("data"), "filing without a ledger made its folder"

for name in ["first", "second"]:
    cores("interchange", name, write_csv("table.csv", "group,part", table))
cores("purchases", write_csv("purchases.csv", "supplier,reference,part,deposit,return_by", purchases))
cores("scan-batch", write_csv("scans.csv", "tag,part,condition", scans))

cores("file", exit_code=3)
assert not suppliers.memos["second"], "a refusal that never arrived was acted on"
cores("slip", "1", exit_code=1)

assert cores("file").endswith("Cores on the shelf: 0.\n")
assert not suppliers.broken_rules, suppliers.broken_rules[:5]
assert len(suppliers.memos["first"]) + len(suppliers.memos["second"]) == CORES and len(suppliers.memos["second"]) == CORES // 10

first_answer = next(iter(suppliers.answers.values()))
accepted = [line["core"] for line in first_answer["lines"] if line["verdict"] == "accepted"]
slip_rows = cores("slip", "1").splitlines()[6:-2]
assert [row.split()[0] for row in slip_rows] == accepted

assert cores("credits").count("Differences: none") == 2
assert cores("scan-batch", "scans.csv").count(" is in claim ") == CORES
cores("scan", "T1", "OLD-1", exit_code=1)
cores("scan", "ONE-MORE", "OLD-1")
assert "Cores on the shelf: 1\n" in cores("status")
cores("discard", "ONE-MORE")

# Two sound cores are pulled from the largest claim, which then ships. The supplier has paid for all.
cracked, lost, kept = accepted[:3]
suppliers.unconfirmed.add(lost)
cores("pull", lost, "lost", exit_code=3)
assert cores("pull", cracked, "damaged") == f"Pulled {cracked} from claim 1 as damaged.\n"
assert f": {len(accepted) - 2:,} cores, " in cores("ship", "1")
slip = cores("slip", "1")
assert [row.split()[0] for row in slip.splitlines()[6:-2]] == accepted[2:]

suppliers.unconfirmed.clear()
filed = cores("file")
assert filed.startswith(f"Pulled {lost} from claim 1 as lost.\n")
assert filed.endswith("1 of 1 accepted, for 40.00.\nNothing more can be claimed. Cores on the shelf: 0.\n")
assert not suppliers.broken_rules, suppliers.broken_rules[:5]

assert cores("write-off", "1", kept, "30") == f"Wrote off 30.00 of 80.00 for {kept} in claim 1.\n"
compared = cores("credits")
assert ", 30.00 written off.\nDifferences: 3\n" in compared
assert compared.count(" not expected\n") == 2 and compared.count(" over\n") == 1
assert cores("slip", "1") == slip
assert ", 2 pulled  " in cores("status")

# The old batch brings neither back.
imported = cores("scan-batch", "scans.csv")
assert imported.startswith(f"Cores: 0 new, {CORES} already scanned.\n")
assert imported.count(" skipped: ") == 2 and imported.count(" is in claim ") == CORES - 2
cores("pull", cracked, "damaged", exit_code=1)

# As many deposits again have expired. Pruning them leaves the ledger just as it was without them.
with open("data/ledger.json") as file:
    saved = file.read()
expired = [f"{['first', 'second'][n % 2]},X{n},NEW-{n % PARTS},80.00,2020-01-01" for n in range(2 * CORES)]
cores("purchases", write_csv("expired.csv", "supplier,reference,part,deposit,return_by", expired))
assert cores("prune") == f"Pruned {len(expired):,} deposits, worth {80 * len(expired)}.00.\n"
with open("data/ledger.json") as file:
    assert file.read() == saved

# As many cores again come in. Half are on hold at the first supplier, and then a pull gets stuck there.
# The other half still go to the second.
HALF = CORES // 2
later = datetime.date.today() + datetime.timedelta(days=30)
bought = [("first", "H"), ("second", "H"), ("second", "S")]
more = [f"{supplier},{part}{n},{part},80.00,{later}" for supplier, part in bought for n in range(HALF)]
cores("purchases", write_csv("more.csv", "supplier,reference,part,deposit,return_by", more))
cores("scan-batch", write_csv("held.csv", "tag,part,condition", [f"H{n},H,sound" for n in range(HALF)]))
suppliers.on_hold.update(f"H{n}" for n in range(HALF))
filed = cores("file")
assert filed.count(" wasn't refused: take up its rejection ") == HALF
assert {row.split()[0] for row in filed.splitlines() if row.endswith(" (account_on_hold)")} == suppliers.on_hold

suppliers.unconfirmed.add(cracked)
cores("pull", cracked, "lost", exit_code=3)
cores("scan-batch", write_csv("second.csv", "tag,part,condition", [f"S{n},S,sound" for n in range(HALF)]))
assert f" to the second supplier: {HALF} of {HALF} accepted, " in cores("file", exit_code=3)
assert not suppliers.broken_rules, suppliers.broken_rules[:5]
