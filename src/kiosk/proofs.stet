// Proves how a kiosk's lines change, and how they don't, when its accounts or its terms do.
part of kiosk

// Traffic depends only on the frontage, the baseline and which months the lease covers.
proof fn history_is_unchanged(kiosk: Kiosk, changed: Kiosk, gates: [Gate]) {
  require are_distinct(gates.map(gate => gate.name))
  require changed.frontage == kiosk.frontage and changed.lease.baseline == kiosk.lease.baseline
  require changed.lease_span() == kiosk.lease_span()
  require kiosk.traffic_history(gates) succeeds

  claim changed.lease_months() == kiosk.lease_months()
  claim changed.traffic_history(gates) == kiosk.traffic_history(gates)
}

// Without its later accounts, a kiosk has the first of the same months, traffic and standings.
proof fn history_is_cut_short(kiosk: Kiosk, gates: [Gate], kept: Size) {
  require are_distinct(gates.map(gate => gate.name))
  require 0 < kept <= kiosk.accounts.size and kiosk.settle(gates) succeeds

  spec earlier = Kiosk { ..kiosk, accounts: kiosk.accounts[..kept] }
  spec terms = kiosk.lease.relief
  claim earlier.traffic_history(gates) returns start
    and kiosk.traffic_history(gates) returns history
    and start.size == history.size - kiosk.accounts.size + kept
    and every at, month in earlier.lease_months() { month == kiosk.lease_months()[at] }
    and every at, traffic in start { traffic == history[at] }
    and start.map(traffic => terms.standing(traffic))
      == history.map(traffic => terms.standing(traffic))[..start.size]

  prove every at, account in kiosk.accounts {
    kiosk.accounts[0].month.months_until(account.month) == at
  }

  prove every month: YearMonth {
    if is_lease_month(earlier, month) { is_lease_month(kiosk, month) }
  }

  prove earlier.traffic_history(gates) succeeds and kiosk.traffic_history(gates) succeeds
  spec all_traffic = kiosk.traffic_history(gates)
  prove earlier.traffic_history(gates).size == all_traffic.size - kiosk.accounts.size + kept
  prove every at, month in earlier.lease_months() { month == kiosk.lease_months()[at] }
  prove every at, traffic in earlier.traffic_history(gates) { traffic == all_traffic[at] }
}

// If the lease gives its first month, a kiosk's later accounts can be settled without the earlier
// ones, and get the same lines. They're refused only if they backdate a month that was left off.
pub proof fn earlier_accounts_change_nothing(kiosk: Kiosk, gates: [Gate], left_off: Size) {
  require are_distinct(gates.map(gate => gate.name))
  require kiosk.lease.first_month is not none and left_off <= kiosk.accounts.size

  spec later = Kiosk { ..kiosk, accounts: kiosk.accounts[left_off..] }
  claim if kiosk.settle(gates) returns lines and not omits_backdated_month(later, gates) {
    later.settle(gates) == lines[left_off..]
  }

  if kiosk.settle(gates) returns lines
      and left_off < kiosk.accounts.size
      and not omits_backdated_month(later, gates) {
    history_is_unchanged(kiosk, later, gates)
    prove every at, line in later.settle(gates) { line == lines[left_off + at] } by {
      spec other = lines[left_off + at]
      prove line.traffic == other.traffic
      prove line.in_relief == other.in_relief
      prove line.settlement.minimum == other.settlement.minimum
      prove line.settlement == other.settlement
    }
  }
}

// A new minimum or rate in the lease doesn't reprice an account that gives its own.
pub proof fn own_terms_fix_the_price(
  kiosk: Kiosk,
  gates: [Gate],
  minimum: Money,
  rate: LeasePercent,
) {
  require are_distinct(gates.map(gate => gate.name))

  spec amended = Kiosk { ..kiosk, lease: Lease { ..kiosk.lease, minimum, percent_of_sales: rate } }
  claim if kiosk.settle(gates) returns lines and amended.settle(gates) returns repriced {
    every at, account in kiosk.accounts {
      if account.minimum is not none and account.percent_of_sales is not none {
        repriced[at] == lines[at]
      }
    }
  }

  if kiosk.settle(gates) returns lines and amended.settle(gates) returns repriced {
    history_is_unchanged(kiosk, amended, gates)
    prove every at, account in kiosk.accounts {
      if account.minimum is not none and account.percent_of_sales is not none {
        repriced[at] == lines[at]
      }
    } by {
      prove repriced[at].traffic == lines[at].traffic
      prove repriced[at].in_relief == lines[at].in_relief
      prove repriced[at].settlement.minimum == lines[at].settlement.minimum
      prove repriced[at].settlement == lines[at].settlement
    }
  }
}

// Says that the lease backdates, and that these months are all low and none of them ends a lease
// year, so a later month could still bring them relief.
pub spec fn may_be_backdated(lease: Lease, lines: [Line]) -> Bool {
  lease.relief.backdate
    and every line in lines { line.is_low and lease.year_ends != line.month.month }
}

// Accounts that are accepted still are without the later ones, which can only complete more runs.
proof fn first_accounts_are_accepted(kiosk: Kiosk, gates: [Gate], kept: Size) {
  require are_distinct(gates.map(gate => gate.name))
  require 0 < kept <= kiosk.accounts.size and kiosk.settle(gates) succeeds

  spec earlier = Kiosk { ..kiosk, accounts: kiosk.accounts[..kept] }
  claim earlier.settle(gates) succeeds

  history_is_cut_short(kiosk, gates, kept)
  spec terms = kiosk.lease.relief
  spec start = earlier.traffic_history(gates)
  relief.later_months_undo_no_backdating(
    terms,
    kiosk.traffic_history(gates).map(traffic => terms.standing(traffic)),
    kiosk.lease.year_end_positions(kiosk.lease_months()),
    start.size,
    kiosk.lease.year_end_positions(earlier.lease_months()),
    start.size - kept - 1,
  )
  prove not omits_backdated_month(kiosk, gates)
  prove not omits_backdated_month(earlier, gates)
}

// A month's line doesn't depend on the accounts that come after it, unless they backdate relief.
pub proof fn later_accounts_only_backdate(kiosk: Kiosk, gates: [Gate], kept: Size) {
  require are_distinct(gates.map(gate => gate.name))
  require kept <= kiosk.accounts.size

  spec earlier = Kiosk { ..kiosk, accounts: kiosk.accounts[..kept] }
  claim if kiosk.settle(gates) returns lines {
    earlier.settle(gates) returns before and before.size == kept and every at, line in before {
      line == lines[at]
        or (not line.in_relief
          and lines[at].in_relief
          and may_be_backdated(kiosk.lease, lines[at..kept]))
    }
  }

  if kiosk.settle(gates) returns lines and kept > 0 {
    first_accounts_are_accepted(kiosk, gates, kept)
    history_is_cut_short(kiosk, gates, kept)
    spec history = kiosk.traffic_history(gates)
    spec terms = kiosk.lease.relief
    spec standings = history.map(traffic => terms.standing(traffic))
    spec year_end_positions = kiosk.lease.year_end_positions(kiosk.lease_months())
    relief.later_months_only_backdate(
      terms,
      standings,
      year_end_positions,
      earlier.traffic_history(gates).size,
      kiosk.lease.year_end_positions(earlier.lease_months()),
    )
    prove every at, line in earlier.settle(gates) {
      if line.in_relief != lines[at].in_relief {
        lines[at].in_relief and may_be_backdated(kiosk.lease, lines[at..kept])
      }
    } by {
      spec skipped = history.size - lines.size
      prove every later in at..kept {
        if line.in_relief != lines[at].in_relief {
          lines[later].is_low and kiosk.lease.year_ends != lines[later].month.month
        }
      } by {
        prove standings[skipped + later] == :low and not year_end_positions.has(skipped + later)
        prove lines[later].month == kiosk.lease_months()[skipped + later]
        prove lines[later].traffic == history[skipped + later]
      }
    }

    prove every at, line in earlier.settle(gates) {
      if line.in_relief == lines[at].in_relief { line == lines[at] }
    } by {
      prove line.traffic == lines[at].traffic
      prove line.settlement.minimum == lines[at].settlement.minimum
      prove line.settlement == lines[at].settlement
    }
  }
}

// Against the same lease without `backdate`, no month's rent is higher, or below what's owed on its
// sales. The only lines that differ are those of low months that gain relief.
pub proof fn backdating_never_raises_rent(kiosk: Kiosk, gates: [Gate]) {
  require are_distinct(gates.map(gate => gate.name))

  spec terms = relief.Terms { ..kiosk.lease.relief, backdate: false }
  spec plain = Kiosk { ..kiosk, lease: Lease { ..kiosk.lease, relief: terms } }
  claim if kiosk.settle(gates) returns lines {
    plain.settle(gates) returns plain_lines and every at, line in lines {
      other = plain_lines[at]
      other.settlement.percentage_rent <= line.settlement.rent <= other.settlement.rent
        and (line == other or (line.is_low and line.in_relief and not other.in_relief))
    }
  }

  if kiosk.settle(gates) succeeds {
    prove plain.settle(gates) succeeds
    history_is_unchanged(kiosk, plain, gates)
    prove every at, line in kiosk.settle(gates) {
      other = plain.settle(gates)[at]
      line.traffic == other.traffic
        and line.settlement.percentage_rent == other.settlement.percentage_rent
    }

    prove every at, line in kiosk.settle(gates) {
      other = plain.settle(gates)[at]
      if line.in_relief != other.in_relief { line.is_low and line.in_relief }
    }

    prove every at, line in kiosk.settle(gates) {
      other = plain.settle(gates)[at]
      if line.in_relief == other.in_relief { line.settlement.minimum == other.settlement.minimum }
    }
  }
}
