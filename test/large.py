#!/usr/bin/env python3
# Settles an airport that's larger than any real one: 250 gates, 400 kiosks and 20 years.
# Every gate's routes pass the hall, and pier 0 is closed from 2030 on.
# Each check builds its own records, so it can be run alone or in any order.
import functools
import json
import os
import subprocess
from decimal import Decimal

PIERS, GATES_PER_PIER, KIOSKS = 10, 25, 400
MONTHS = [f"{year}-{month:02}" for year in range(2020, 2041) for month in range(1, 13)]
SETTLED = MONTHS[12:]
PROGRAM = os.environ["PROGRAM"]


def gate(pier, number):
    walk = ["hall"] + [f"pier {pier} bay {bay}" for bay in range(number + 1)]
    return {
        "name": f"{pier}-{number}",
        "routes": [
            {"share": 60, "via": walk},
            {"share": 30, "via": ["train"] + walk},
            {"share": 10, "via": walk + walk[::-1] + walk},
        ],
        "detours": [{"from": "2025-03", "through": "2025-04", "routes": [{"via": walk}]}],
        "passengers": {m: 0 if pier == 0 and m >= "2030" else 20_000 for m in MONTHS},
    }


def kiosk(number):
    pier, bay = number % PIERS, number // PIERS % (GATES_PER_PIER - 1)
    return {
        "name": f"kiosk {number}",
        "frontage": [f"pier {pier} bay {bay}", f"pier {pier} bay {bay + 1}"],
        "lease": {
            "minimum": 9000,
            "percent_of_sales": 10,
            "baseline": {"year_starting": MONTHS[0]},
            "relief": {"threshold": 80, "months_to_start": 3, "months_to_stop": 3},
            "first_month": SETTLED[0],
        },
        "accounts": [{"month": m, "sales": 10_000, "paid": 9000} for m in SETTLED],
    }


def airport():
    bays = [(pier, number) for pier in range(PIERS) for number in range(GATES_PER_PIER)]
    gates = [gate(pier, number) for pier, number in bays]
    return {
        "places": ["hall", "train"] + [f"pier {pier} bay {bay}" for pier, bay in bays],
        "gates": gates,
        "kiosks": [kiosk(number) for number in range(KIOSKS)],
        "total_passengers": {m: sum(each["passengers"][m] for each in gates) for m in MONTHS},
    }


def backdating_airport(year_ends):
    records = airport()
    for each in records["kiosks"]:
        each["lease"]["relief"]["backdate"] = True
        each["lease"]["year_ends"] = year_ends
    return records


# Every lease has a new rate, and every account keeps the old one.
def amended_airport():
    records = airport()
    for each in records["kiosks"]:
        each["lease"]["percent_of_sales"] = 95
        for account in each["accounts"]:
            account["percent_of_sales"] = "10.00"
    return records


# Returns the name of a file that has the records.
def saved(records):
    with open("airport.json", "w") as file:
        json.dump(records, file)
    return "airport.json"


def run(*arguments, records=None):
    text = "" if records is None else json.dumps(records)
    return subprocess.check_output([PROGRAM, *arguments], input=text, text=True)


def statements_for(records):
    return json.loads(run("--json", records=records), parse_float=Decimal)


# The statements of the airport as it's built, which the checks only read.
@functools.cache
def plain_statements():
    return json.loads(run(saved(airport()), "--json"), parse_float=Decimal)


def expect_refusal(records, reason):
    refusal = subprocess.run([PROGRAM], input=json.dumps(records), capture_output=True, text=True)
    assert (refusal.returncode, refusal.stdout) == (1, "")
    assert reason in refusal.stderr, refusal.stderr


def check_every_kiosk_has_a_table():
    assert run(saved(airport())).count("\ntotal ") == KIOSKS


def check_only_the_closed_pier_is_credited():
    assert len(plain_statements()) == KIOSKS
    months_in_relief = sum(m >= "2030-03" for m in SETTLED)
    for number, statement in enumerate(plain_statements()):
        gates_beyond = GATES_PER_PIER - number // PIERS % (GATES_PER_PIER - 1)
        assert statement["months"][0]["traffic"] == gates_beyond * 20_000, statement["kiosk"]
        expected = 8000 * months_in_relief if number % PIERS == 0 else 0
        assert statement["total_credit"] == expected, statement["kiosk"]


# The reader takes the first line and leaves, as `| head -1` does.
def check_a_closed_pipe_exits_with_3():
    command = [PROGRAM, saved(airport())]
    with subprocess.Popen(command, stdout=subprocess.PIPE, stderr=subprocess.PIPE) as program:
        assert program.stdout.readline() == b"kiosk 0\n"
        program.stdout.close()
        assert b"the output is incomplete" in program.stderr.read()
        assert program.wait() == 3


# With years that end in June, the months are as they were, and the last year is still open.
def check_years_are_trued_up_and_refunded():
    records = airport()
    for each in records["kiosks"]:
        each["lease"]["year_ends"] = 6
        each["accounts"][-7]["refunded"] = 500

    tables = run(records=records)
    assert tables.count("\nfinal ") == 20 * KIOSKS
    assert tables.count("\nrefund ") == tables.count(" -500.00\nfinal ") == KIOSKS
    for plain, statement in zip(plain_statements(), statements_for(records), strict=True):
        assert statement["months"] == plain["months"], statement["kiosk"]
        assert [year["status"] for year in statement["years"]] == ["final"] * 20 + ["open"]

        # In the year that relief starts, four months' percentage rent goes toward the others'
        # minimum.
        gain = 4 * 1000 if plain["total_credit"] else 0
        net = statement["total_credit"] - statement["total_due"]
        assert net == plain["total_credit"] + gain - 500, statement["kiosk"]


# It adds January and February 2030, but not January if that ends a lease year.
def check_backdating_stops_at_a_year_end():
    for year_ends, gained in [(None, ["2030-01", "2030-02"]), (1, ["2030-02"])]:
        backdated = statements_for(backdating_airport(year_ends))
        for plain, statement in zip(plain_statements(), backdated, strict=True):
            pairs = zip(plain["months"], statement["months"], strict=True)
            changed = [(new["month"], new["credit"]) for old, new in pairs if new != old]
            expected = [(month, 8000) for month in gained] if plain["total_credit"] else []
            assert changed == expected, statement["kiosk"]


# The last kiosk on the closed pier has accounts from the month that completes its run.
def check_a_backdated_month_needs_an_account():
    records = backdating_airport(year_ends=1)
    late = records["kiosks"][KIOSKS - PIERS]
    late["accounts"] = late["accounts"][SETTLED.index("2030-03") :]
    expect_refusal(records, f"{late['name']}: relief is backdated to 2030-02")


def check_a_new_rate_reprices_no_account_with_its_own():
    assert statements_for(amended_airport()) == plain_statements()


def check_the_very_last_rate_is_refused_if_miswritten():
    for rate, reason in [("10.000", "must have at most 2 digits"), ("0.10", "is in percent")]:
        records = amended_airport()
        records["kiosks"][-1]["accounts"][-1]["percent_of_sales"] = rate
        expect_refusal(records, f'accounts[{len(SETTLED) - 1}].percent_of_sales": {reason}')


# The accounts begin in the middle of the closure.
def check_earlier_accounts_can_be_left_off():
    records = airport()
    for each in records["kiosks"]:
        each["accounts"] = each["accounts"][-12:]
    for plain, statement in zip(plain_statements(), statements_for(records), strict=True):
        assert statement["months"] == plain["months"][-12:], statement["kiosk"]


def check_the_totals_catch_one_missing_gate():
    records = airport()
    records["gates"].pop(0)
    expect_refusal(records, "2020-01 add up to 4980000, but total_passengers has 5000000")


if __name__ == "__main__":
    for name, check in list(globals().items()):
        if name.startswith("check_"):
            print(name, flush=True)
            check()
