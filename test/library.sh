#!/bin/sh
# Tests the library as another project sees it. It runs in an empty folder.
set -eu

project=$(dirname "$0")/..

mkdir src
head -n 1 "$project/package.stet" > package.stet
stet add "$project" airport/kiosk_relief

# Expects the compiler to keep a caller from using `call`, which would skip the records' checks.
expect_hidden() {
  cat > misuse.stet <<END
import io
import json
import airport/kiosk_relief { Airport }

fn main() {
  records = json.decode_strict<Airport>(io.read_stdin())
  tenant = records.kiosks[0]
  twice = records.gates + records.gates
  Console.print("{$1}")
}
END
  if stet check misuse.stet > out 2>&1 || ! grep -q not-public out; then
    echo "expected $1 to be hidden from callers, but got: $(cat out)"
    exit 1
  fi
}

expect_hidden 'tenant.settle(twice)[0].traffic.actual'
expect_hidden 'tenant.traffic_in(twice, tenant.accounts[0].month).actual'
