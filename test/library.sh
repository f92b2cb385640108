#!/bin/sh
# Tests the library as another project sees it. It runs in an empty folder.
set -eu

project=$(dirname "$0")/..

mkdir src
head -n 1 "$project/package.stet" > package.stet
stet add "$project" airport/kiosk_relief

# The sample in README.md works as it's written.
sed -n '/^```stet$/,/^```$/p' "$project/README.md" | grep -v '^```' > sample.stet
stet build sample.stet --dev -o sample

# A year that's been refunded isn't billed again.
sed 's/"paid": 10476/&, "refunded": 22536/' "$project/examples/year-end.json" > refunded.json
./sample < refunded.json > out
diff - out <<'END'
Pier A 2026-01 to 2026-12: credit 0.00, due 0.00
END

./sample < "$project/examples/pier-closure.json" > out
diff - out <<'END'
Pier A Coffee 2026-01: credit 0.00, due 0.00
Pier A Coffee 2026-02: credit 0.00, due 0.00
Pier A Coffee 2026-03: credit 8700.00, due 0.00
Pier A Coffee 2026-04: credit 3240.00, due 0.00
Pier A Coffee 2026-05: credit 0.00, due 460.00
Pier A Coffee 2026-06: credit 0.00, due 0.00
END

# A caller's own decoding refuses a point between thousands, as the command does.
sed 's/"minimum": 9000/"minimum": 9.000/' "$project/examples/pier-closure.json" > thousands.json
if ./sample < thousands.json > out 2>&1 || ! grep -q 'minimum.*at most 2 digits' out; then
  echo "expected a minimum of 9.000 to be refused, but got: $(cat out)"
  exit 1
fi

# Whatever the years, and whatever's been refunded, it bills just the command's totals.
python3 - "$project/examples/backdated.json" <<'END'
import itertools, json, os, re, subprocess, sys
from decimal import Decimal

for year_ends, refunded, first in itertools.product([None, *range(1, 13)], [0, 9000], [0, 1]):
    with open(sys.argv[1]) as file:
        records = json.load(file)
    kiosk = records["kiosks"][0]
    kiosk["lease"].update(first_month="2026-01", year_ends=year_ends)
    kiosk["accounts"][7]["paid"] = 5000
    if year_ends and first == 0:
        kiosk["accounts"][year_ends - 1]["refunded"] = refunded
    del kiosk["accounts"][:first]

    text = json.dumps(records)
    billed = subprocess.check_output(["./sample"], input=text, text=True)
    output = subprocess.check_output([os.environ["PROGRAM"], "--json"], input=text, text=True)
    [statement] = json.loads(output, parse_float=Decimal)
    for name in ["credit", "due"]:
        amounts = re.findall(name + r" ([\d.]+)", billed)
        assert sum(map(Decimal, amounts)) == statement[f"total_{name}"], (kiosk["lease"], billed)
END

# A caller can build every kind of record, read a statement, ask the relief terms about its own
# months, and tell one refusal from another.
cat > caller.stet <<'END'
import time { YearMonth }
import airport/kiosk_relief { Account, Airport, Detour, Gate, Kiosk, Lease, ReliefTerms, Route }

fn main() {
  may = YearMonth { year: 2026, month: 5 }
  split = [Route { share: 40, via: ["hall"] }, Route { share: 60, via: ["bridge"] }]
  gate = Gate {
    name: "A1",
    routes: [Route { via: ["hall"] }],
    detours: [Detour { from: may, routes: copy split }],
    passengers: Map.of_pairs([(may, 100)]),
  }

  relief = ReliefTerms { threshold: 80, months_to_start: 1, months_to_stop: 1 }
  tenant = Kiosk {
    name: "Coffee",
    frontage: ["hall"],
    lease: Lease { minimum: 1_000, percent_of_sales: 10, baseline: :agreed(100), relief },
    accounts: [Account { month: may, sales: 2_000, paid: 1_000 }],
  }

  var records = Airport { places: ["hall", "bridge"], gates: [gate], kiosks: [tenant] }
  line = records.settle()[0].lines[0]
  Console.print("lost {line.traffic.lost()}, credit {line.settlement.credit}")

  records.kiosks[0].lease.first_month = may
  records.kiosks[0].lease.year_ends = 5
  records.kiosks[0].accounts[0].refunded = 250
  for year in records.settle()[0].years else [] {
    Console.print("{year.status} through {year.through}, credit {year.credit}")
  }

  june = YearMonth { year: 2026, month: 6 }
  records.gates[0].passengers[june] = 100
  records.kiosks[0].accounts = [may, june].map(month => Account { month, sales: 0, paid: 1_000 })
  records.kiosks[0].lease.year_ends = none
  records.kiosks[0].lease.relief = ReliefTerms { ..relief, months_to_start: 2, backdate: true }
  Console.print("backdated credit {records.settle()[0].lines[0].settlement.credit}")

  records.kiosks[0].accounts[0] = Account { month: may, sales: 2_000, paid: 0, percent_of_sales: 25 }
  Console.print("rent at its own rate {records.settle()[0].lines[0].settlement.rent}")

  terms = records.kiosks[0].lease.relief
  lows = [terms.standing(line.traffic), terms.standing(line.traffic)]
  Console.print("relief {terms.months_in_relief(standings: lows, year_ends: Set.of([0]))}")
  if terms.first_backdated_before(standings: lows, year_ends: Set(), first: 1) is some(at) {
    Console.print("backdated to position {at}")
  }

  records.gates[0].passengers.clear()
  _ = records.settle() catch e {
    if e is :bad_traffic(_, :no_count(name, month)) { Console.print("{name} lacks {month}") }
    return
  }
}
END
stet run caller.stet > out
diff - out <<'END'
lost 60, credit 600.00
final through 2026-05, credit 350.00
backdated credit 600.00
rent at its own rate 500.00
relief [false, true]
backdated to position 0
A1 lacks 2026-05
END

# Expects the compiler to keep a caller from using `call`, which would skip the records' checks.
expect_hidden() {
  cat > misuse.stet <<END
import io
import json
import airport/kiosk_relief { Airport }

fn main() {
  records = json.decode_strict<Airport>(io.read_stdin())
  tenant = records.kiosks[0]
  twice = records.gates + records.gates
  Console.print("{$1}")
}
END
  if stet check misuse.stet > out 2>&1 || ! grep -q not-public out; then
    echo "expected $1 to be hidden from callers, but got: $(cat out)"
    exit 1
  fi
}

expect_hidden 'tenant.settle(twice)[0].traffic.actual'
expect_hidden 'tenant.traffic_in(twice, tenant.accounts[0].month).actual'
