#!/usr/bin/env python3
# Runs the built program over real sockets, on many years of a busy store's cores at once. The
# program's path is in PROGRAM, and a free port in PORT.
import datetime
import os
import subprocess
import time

import stand_ins

CORES = int(os.environ.get("CORES", 30_000))
PARTS = 500


def number(name):
    return int(name[1:])


def rejection(core, reason):
    return {"core": core, "verdict": "rejected", "reason": reason}


class StrictSuppliers(stand_ins.Suppliers):
    """They check the store's rules, reject some lines, and lose some replies."""

    def __init__(self):
        super().__init__()
        # Every reply to a cancellation of these cores is lost.
        self.unconfirmed = set()
        # The first supplier rejects these cores for a reason of its own, and doesn't refuse them.
        self.on_hold = set()

        self.refused = set()
        self.taken = set()
        self.held_by = {}
        self.broken_rules = []

    # The first claim is carried out, but every reply to it is lost.
    def decide_claim(self, supplier, key, sent):
        answer = super().decide_claim(supplier, key, sent)
        return answer if sent["number"] > 1 else None

    # The first supplier refuses every tenth core, and has closed every seventh deposit.
    def decide_line(self, supplier, key, line):
        core, deposit = line["core"], (supplier, line["deposit"])
        if core in self.taken or deposit in self.taken:
            self.broken_rules.append(("claimed twice", line))
        if supplier == "second" and core not in self.refused:
            self.broken_rules.append(("not refused by the first", line))
        if line["cents"] != (4000 if line["condition"] == "damaged" else 8000):
            self.broken_rules.append(("wrong amount", line))

        if core in self.on_hold:
            return rejection(core, "account_on_hold")
        if supplier == "first" and number(core) % 10 == 0:
            self.refused.add(core)
            return rejection(core, "core_refused")
        if supplier == "first" and number(line["deposit"]) % 7 == 0:
            return rejection(core, "deposit_closed")

        self.taken.update([core, deposit])
        self.held_by[key, core] = [core, deposit]
        return super().decide_line(supplier, key, line)

    # This answer is larger than the HTTP client's usual limit of 16 MB.
    def withdraw(self, key):
        return {**super().withdraw(key), "padding": " " * (16 << 20)}

    def cancel(self, key, core):
        self.taken.difference_update(self.held_by.pop((key, core), []))
        return None if core in self.unconfirmed else super().cancel(key, core)

    def answer_inquiry(self, tags):
        refused = [tag for tag in tags if tag not in self.on_hold]
        self.refused.update(refused)
        return {"refused": refused}

    def expect_rules_kept(self):
        assert not self.broken_rules, self.broken_rules[:5]


def cores(*arguments, exit_code=0):
    started = time.monotonic()
    ran = subprocess.run([os.environ["PROGRAM"], *arguments], capture_output=True, text=True)
    assert ran.returncode == exit_code, (arguments, ran.returncode, ran.stderr)
    print(f"{' '.join(arguments)}: {time.monotonic() - started:.2f} s")
    return ran.stdout


def write_csv(name, headings, rows):
    with open(name, "w") as file:
        file.write("\n".join([headings, *rows]) + "\n")
    return name


def import_purchases(rows):
    return cores("purchases", write_csv("purchases.csv", "supplier,reference,part,deposit,return_by", rows))


def import_batch(rows):
    return cores("scan-batch", write_csv("batch.csv", "tag,part,condition", rows))


def in_days(count):
    return datetime.date.today() + datetime.timedelta(days=count)


def purchase(supplier, n):
    return f"{supplier},D{n},NEW-{n % PARTS},80.00,{in_days(2 + n % 365)}"


def first_batch():
    return [f"T{n},OLD-{n % PARTS},{'damaged' if n % 9 == 0 else 'sound'}" for n in range(CORES)]


def tags_on(slip):
    return [row.split()[0] for row in slip.splitlines()[6:-2]]


def saved_ledger():
    with open("data/ledger.json") as file:
        return file.read()


# The stages, which main runs in this order on one ledger.


def file_without_a_ledger():
    cores("file", exit_code=2)
    assert not os.path.exists("data"), "filing without a ledger made its folder"


def stock_the_store():
    table = [f"G{n},{age}-{n}" for n in range(PARTS) for age in ["OLD", "NEW"]]
    for name in ["first", "second"]:
        cores("interchange", name, write_csv("table.csv", "group,part", table))

    at_first = [purchase("first", n) for n in range(2 * CORES)]
    at_second = [purchase("second", n) for n in range(0, CORES, 10)]
    import_purchases(at_first + at_second)
    import_batch(first_batch())


def file_through_a_lost_reply(suppliers):
    """Returns the tags that were accepted in claim 1, which is the largest."""
    memos = suppliers.memos
    cores("file", exit_code=3)
    assert not memos["second"], "a refusal that never arrived was acted on"
    cores("slip", "1", exit_code=1)

    assert cores("file").endswith("Cores on the shelf: 0.\n")
    suppliers.expect_rules_kept()
    assert len(memos["first"]) + len(memos["second"]) == CORES and len(memos["second"]) == CORES // 10

    first_answer = next(iter(suppliers.answers.values()))
    accepted = [line["core"] for line in first_answer["lines"] if line["verdict"] == "accepted"]
    assert tags_on(cores("slip", "1")) == accepted
    assert cores("credits").count("Differences: none") == 2
    return accepted


def scan_claimed_tags_again():
    assert import_batch(first_batch()).count(" is in claim ") == CORES
    cores("scan", "T1", "OLD-1", exit_code=1)
    cores("scan", "ONE-MORE", "OLD-1")
    assert "Cores on the shelf: 1\n" in cores("status")
    cores("discard", "ONE-MORE")


def pull_two_and_ship(suppliers, cracked, lost, rest):
    """Pulls two sound cores from claim 1, and returns the slip that the rest ship with."""
    suppliers.unconfirmed.add(lost)
    cores("pull", lost, "lost", exit_code=3)
    assert cores("pull", cracked, "damaged") == f"Pulled {cracked} from claim 1 as damaged.\n"
    assert f": {len(rest):,} cores, " in cores("ship", "1")
    slip = cores("slip", "1")
    assert tags_on(slip) == rest

    suppliers.unconfirmed.clear()
    filed = cores("file")
    assert filed.startswith(f"Pulled {lost} from claim 1 as lost.\n")
    assert filed.endswith("1 of 1 accepted, for 40.00.\nNothing more can be claimed. Cores on the shelf: 0.\n")
    suppliers.expect_rules_kept()
    return slip


def write_off_a_paid_core(tag, slip):
    """The supplier has paid for this core and for both pulled ones, so all three differ."""
    assert cores("write-off", "1", tag, "30") == f"Wrote off 30.00 of 80.00 for {tag} in claim 1.\n"
    compared = cores("credits")
    assert ", 30.00 written off.\nDifferences: 3\n" in compared
    assert compared.count(" not expected\n") == 2 and compared.count(" over\n") == 1
    assert cores("slip", "1") == slip
    assert ", 2 pulled  " in cores("status")


def repeat_the_batch_and_a_pull(cracked):
    """The old batch brings back neither pulled core, and the cracked one keeps its new claim."""
    imported = import_batch(first_batch())
    assert imported.startswith(f"Cores: 0 new, {CORES} already scanned.\n")
    assert imported.count(" skipped: ") == 2 and imported.count(" is in claim ") == CORES - 2
    cores("pull", cracked, "damaged", exit_code=1)


def prune_expired_deposits():
    """As many deposits again have expired. Pruning them leaves the ledger just as it was without them."""
    before = saved_ledger()
    expired = [f"{['first', 'second'][n % 2]},X{n},NEW-{n % PARTS},80.00,2020-01-01" for n in range(2 * CORES)]
    import_purchases(expired)
    assert cores("prune") == f"Pruned {len(expired):,} deposits, worth {80 * len(expired)}.00.\n"
    assert saved_ledger() == before


def file_cores_that_are_on_hold(suppliers, count):
    """Both suppliers have deposits for these, but the first neither takes nor refuses them."""
    tags = [f"H{n}" for n in range(count)]
    import_purchases([f"{supplier},{tag},H,80.00,{in_days(30)}" for supplier in ["first", "second"] for tag in tags])
    import_batch([f"{tag},H,sound" for tag in tags])
    suppliers.on_hold.update(tags)
    filed = cores("file")
    assert filed.count(" wasn't refused: take up its rejection ") == count
    assert {row.split()[0] for row in filed.splitlines() if row.endswith(" (account_on_hold)")} == set(tags)


def file_past_a_stuck_pull(suppliers, stuck, count):
    """New cores still go to the second supplier while the first leaves a pull unconfirmed."""
    suppliers.unconfirmed.add(stuck)
    cores("pull", stuck, "lost", exit_code=3)
    import_purchases([f"second,S{n},S,80.00,{in_days(30)}" for n in range(count)])
    import_batch([f"S{n},S,sound" for n in range(count)])
    assert f" to the second supplier: {count} of {count} accepted, " in cores("file", exit_code=3)
    suppliers.expect_rules_kept()


def main():
    suppliers = StrictSuppliers()
    server = stand_ins.Server(suppliers, int(os.environ["PORT"]))
    server.start()
    os.environ.update(server.settings())

    file_without_a_ledger()
    stock_the_store()
    cracked, lost, *rest = file_through_a_lost_reply(suppliers)
    scan_claimed_tags_again()
    slip = pull_two_and_ship(suppliers, cracked, lost, rest)
    write_off_a_paid_core(rest[0], slip)
    repeat_the_batch_and_a_pull(cracked)
    prune_expired_deposits()
    file_cores_that_are_on_hold(suppliers, count=CORES // 2)
    file_past_a_stuck_pull(suppliers, stuck=cracked, count=CORES // 2)


main()
