#!/usr/bin/env python3
# Settles an airport that's larger than any real one: 250 gates, 400 kiosks and 20 years.
# Every gate's routes pass the hall, and pier 0 is closed from 2030 on.
import json
import os
import subprocess
from decimal import Decimal

PIERS, GATES_PER_PIER, KIOSKS = 10, 25, 400
MONTHS = [f"{year}-{month:02}" for year in range(2020, 2041) for month in range(1, 13)]
SETTLED = MONTHS[12:]


def gate(pier, number):
    walk = ["hall"] + [f"pier {pier} bay {bay}" for bay in range(number + 1)]
    return {
        "name": f"{pier}-{number}",
        "routes": [
            {"share": 60, "via": walk},
            {"share": 30, "via": ["train"] + walk},
            {"share": 10, "via": walk + walk[::-1] + walk},
        ],
        "detours": [{"from": "2025-03", "through": "2025-04", "routes": [{"via": walk}]}],
        "passengers": {m: 0 if pier == 0 and m >= "2030" else 20_000 for m in MONTHS},
    }


def kiosk(number):
    pier, bay = number % PIERS, number // PIERS % (GATES_PER_PIER - 1)
    return {
        "name": f"kiosk {number}",
        "frontage": [f"pier {pier} bay {bay}", f"pier {pier} bay {bay + 1}"],
        "lease": {
            "minimum": 9000,
            "percent_of_sales": 10,
            "baseline": {"year_starting": MONTHS[0]},
            "relief": {"threshold": 80, "months_to_start": 3, "months_to_stop": 3},
            "first_month": SETTLED[0],
        },
        "accounts": [{"month": m, "sales": 10_000, "paid": 9000} for m in SETTLED],
    }


bays = [(pier, number) for pier in range(PIERS) for number in range(GATES_PER_PIER)]
airport = {
    "places": ["hall", "train"] + [f"pier {pier} bay {bay}" for pier, bay in bays],
    "gates": [gate(pier, number) for pier, number in bays],
    "kiosks": [kiosk(number) for number in range(KIOSKS)],
}
airport["total_passengers"] = {
    month: sum(each["passengers"][month] for each in airport["gates"]) for month in MONTHS
}
with open("airport.json", "w") as file:
    json.dump(airport, file)

command = [os.environ["PROGRAM"], "airport.json"]
tables = subprocess.check_output(command, text=True)
assert tables.count("\ntotal ") == KIOSKS

statements = json.loads(subprocess.check_output(command + ["--json"]), parse_float=Decimal)
assert len(statements) == KIOSKS
months_in_relief = sum(m >= "2030-03" for m in SETTLED)
for number, statement in enumerate(statements):
    gates_beyond = GATES_PER_PIER - number // PIERS % (GATES_PER_PIER - 1)
    assert statement["months"][0]["traffic"] == gates_beyond * 20_000, statement["kiosk"]
    expected = 8000 * months_in_relief if number % PIERS == 0 else 0
    assert statement["total_credit"] == expected, statement["kiosk"]

# The reader takes the first line and leaves, as `| head -1` does.
with subprocess.Popen(command, stdout=subprocess.PIPE, stderr=subprocess.PIPE) as program:
    assert program.stdout.readline() == b"kiosk 0\n"
    program.stdout.close()
    assert b"the output is incomplete" in program.stderr.read()
    assert program.wait() == 3

# With years that end in June, the months are as they were, and the last year is still open.
yearly = {**airport, "kiosks": [kiosk(number) for number in range(KIOSKS)]}
for each in yearly["kiosks"]:
    each["lease"]["year_ends"] = 6
    each["accounts"][-7]["refunded"] = 500
records = json.dumps(yearly).encode()
tables = subprocess.check_output(command[:1], input=records)
assert tables.count(b"\nfinal ") == 20 * KIOSKS
assert tables.count(b"\nrefund ") == tables.count(b" -500.00\nfinal ") == KIOSKS
trued_up = subprocess.check_output(command[:1] + ["--json"], input=records)
for monthly, statement in zip(statements, json.loads(trued_up, parse_float=Decimal), strict=True):
    assert statement["months"] == monthly["months"], statement["kiosk"]
    assert [year["status"] for year in statement["years"]] == ["final"] * 20 + ["open"]

    # In the year that relief starts, four months' percentage rent goes toward the others' minimum.
    gain = 4 * 1000 if monthly["total_credit"] else 0
    net = statement["total_credit"] - statement["total_due"]
    assert net == monthly["total_credit"] + gain - 500, statement["kiosk"]

# Backdating adds January and February 2030, but not January if that ends a lease year.
for year_ends, gained in [(None, ["2030-01", "2030-02"]), (1, ["2030-02"])]:
    backdating = {**airport, "kiosks": [kiosk(number) for number in range(KIOSKS)]}
    for each in backdating["kiosks"]:
        each["lease"]["relief"]["backdate"] = True
        each["lease"]["year_ends"] = year_ends
    records = json.dumps(backdating).encode()
    output = subprocess.check_output(command[:1] + ["--json"], input=records)
    for plain, statement in zip(statements, json.loads(output, parse_float=Decimal), strict=True):
        pairs = zip(plain["months"], statement["months"], strict=True)
        changed = [(after["month"], after["credit"]) for before, after in pairs if after != before]
        expected = [(month, 8000) for month in gained] if plain["total_credit"] else []
        assert changed == expected, statement["kiosk"]


def expect_refusal(records, reason):
    refusal = subprocess.run(command[:1], input=records, capture_output=True, text=True)
    assert (refusal.returncode, refusal.stdout) == (1, "")
    assert reason in refusal.stderr, refusal.stderr


# The last kiosk on the closed pier has accounts from the month that completes its run.
late = backdating["kiosks"][KIOSKS - PIERS]
late["accounts"] = late["accounts"][SETTLED.index("2030-03") :]
expect_refusal(json.dumps(backdating), f"{late['name']}: relief is backdated to 2030-02")

# Every account keeps the old rate, so the leases' new one changes nothing.
amended = {**airport, "kiosks": [kiosk(number) for number in range(KIOSKS)]}
for each in amended["kiosks"]:
    each["lease"]["percent_of_sales"] = 95
    for account in each["accounts"]:
        account["percent_of_sales"] = "10.00"
output = subprocess.check_output(command[:1] + ["--json"], input=json.dumps(amended).encode())
assert json.loads(output, parse_float=Decimal) == statements

# The very last of them is miswritten.
for rate, reason in [("10.000", "must have at most 2 digits"), ("0.10", "is in percent")]:
    amended["kiosks"][-1]["accounts"][-1]["percent_of_sales"] = rate
    expect_refusal(json.dumps(amended), f'accounts[{len(SETTLED) - 1}].percent_of_sales": {reason}')

# With accounts from the middle of the closure, every kiosk's months are as they were.
for each in airport["kiosks"]:
    each["accounts"] = each["accounts"][-12:]
later = subprocess.check_output(command[:1] + ["--json"], input=json.dumps(airport).encode())
for statement, rest in zip(statements, json.loads(later, parse_float=Decimal), strict=True):
    assert rest["months"] == statement["months"][-12:], statement["kiosk"]

# One gate in 250 is left out.
airport["gates"].pop(0)
expect_refusal(json.dumps(airport), "2020-01 add up to 4980000, but total_passengers has 5000000")
