// The library's entry point. It checks an airport's records, and settles each kiosk.
must not panic

import json { Json }
import time { YearMonth }
import ./kiosk { Kiosk, Line, has_sound_accounts, is_on_a_route }
import ./lease_year { Year, has_sound_years }
import ./traffic { Gate, adds_up }
import ./units { Money, Passengers, are_distinct, total }

pub data Airport {
  // Every name that a route or a frontage may use. A misspelled one would look like lost traffic.
  places: List<Text>,
  gates: List<Gate>,
  kiosks: List<Kiosk>,
  // The airport's published totals, for any months. They show up a gate that was left out.
  total_passengers: Map<YearMonth, Passengers> = Map(),
}

pub Airport is Json

pub data Statement {
  kiosk: Text,
  lines: List<Line>,
  years: List<Year>? = none,  // none if the lease has no `year_ends`
  // These are the sums of the years if the lease has them, and otherwise of the lines.
  total_credit: Money,
  total_due: Money,
}

pub type Problem =
  | repeated_gate(Text)
  | repeated_kiosk(Text)
  | bad_total(traffic.Problem)
  | empty_route(gate: Text)
  | unknown_on_route(gate: Text, place: Text)
  | unknown_frontage(kiosk: Text, place: Text)
  | on_no_route(kiosk: Text)
  | bad_traffic(kiosk: Text, traffic.Problem)
  | bad_accounts(kiosk: Text, kiosk.Problem)
  | total_too_large(kiosk: Text)

Problem is Shown {
  fn text(self) -> Text {
    match self {
      :repeated_gate(name) => "gate {name} is listed twice"
      :repeated_kiosk(name) => "kiosk {name} is listed twice"
      :bad_total(problem) => "{problem}"
      :empty_route(name) => "gate {name}: a route has no places"
      :unknown_on_route(name, place) => "gate {name}: \"{place}\" isn't one of the places"
      :unknown_frontage(name, place) => "kiosk {name}: \"{place}\" isn't one of the places"
      :on_no_route(name) => "kiosk {name}: no route passes it, so its traffic can't be measured"
      :bad_traffic(name, problem) => "kiosk {name}: {problem}"
      :bad_accounts(name, problem) => "kiosk {name}: {problem}"
      :total_too_large(name) => "kiosk {name}: its total is too large"
    }
  }
}

spec fn cents_credited(lines: [Line], years: List<Year>?) -> Int {
  settled = years else return lines.sum(line => line.settlement.credit.units)
  settled.sum(year => year.credit.units)
}

spec fn cents_due(lines: [Line], years: List<Year>?) -> Int {
  settled = years else return lines.sum(line => line.settlement.due.units)
  settled.sum(year => year.due.units)
}

// Says that the kiosk's months and years are sound, and that its credits, and its debts, each add
// up to no more cents than an Int can hold.
spec fn can_be_settled(tenant: Kiosk, gates: [Gate]) -> Bool {
  has_sound_accounts(tenant, gates)
    and if tenant.settle(gates) returns lines {
      has_sound_years(tenant, lines)
        and if lease_year.settle(tenant, lines) returns years {
          cents_credited(lines, years) <= Int.max_value()
            and cents_due(lines, years) <= Int.max_value()
        }
    }
}

// Listing a gate again would count its passengers twice, and listing a kiosk again would credit it
// twice.
spec fn has_distinct_names(airport: Airport) -> Bool {
  are_distinct(airport.gates.map(gate => gate.name))
    and are_distinct(airport.kiosks.map(tenant => tenant.name))
}

spec fn agrees_with_totals(airport: Airport) -> Bool {
  every month, published in airport.total_passengers { adds_up(airport.gates, month, published) }
}

// Says that no record is missing, contradictory or too large.
pub spec fn is_sound(airport: Airport) -> Bool {
  has_distinct_names(airport)
    and agrees_with_totals(airport)
    and has_sound_places(airport)
    and every tenant in airport.kiosks { is_on_a_route(tenant, airport.gates) }
    and every tenant in airport.kiosks { can_be_settled(tenant, airport.gates) }
}

// Returns a statement for each kiosk, in order. Otherwise it fails with the first problem that
// these steps find, each of which goes through all of its gates, months or kiosks before the next
// begins:
//
// 1. `check_names`: a gate that's listed twice, and then a kiosk.
// 2. `check_totals`: in each month that has a total, a missing count, and then a wrong sum.
// 3. `check_routes`: for each gate, an unknown place on a route, and then a route with no places.
// 4. For each kiosk:
//    a. `check_frontage`: an unknown place.
//    b. `check_on_a_route`: no route passes it. If it also has a problem in 5a, that's named.
// 5. `statement_for`, for each kiosk:
//    a. `Kiosk.problem_with_dates`: `year_ends` with no `first_month`, accounts that aren't
//       consecutive, an account before `first_month`, and then one after `last_month`.
//    b. `Kiosk.traffic_history`: in each month of the lease, a baseline year that isn't over, and
//       then a missing count or too many passengers, first in the baseline and then in the month.
//    c. `Kiosk.settle`: a backdated month with no account.
//    d. `lease_year.settle`: in each year, a misplaced refund, a sum that's too large, and then a
//       refund above the year's payments. With no years, any refund is misplaced.
//    e. A total credit or a total due that's too large.
//
// A record that's wrong by itself, such as a negative count, never gets here. Its type refuses it.
pub fn Airport.settle(self) -> List<Statement> fails Problem {
  claim succeeds == is_sound(self)
  claim if succeeds {
    result.size == @kiosks.size and every at, statement in result {
      statement.kiosk == @kiosks[at].name
        and statement.lines == @kiosks[at].settle(@gates)
        and statement.years == lease_year.settle(@kiosks[at], statement.lines)
        and statement.total_credit.units == cents_credited(statement.lines, statement.years)
        and statement.total_due.units == cents_due(statement.lines, statement.years)
    }
  }

  @check_names()
  @check_totals()

  known = Set.of(@places)
  for gate in @gates { check_routes(gate, known) }
  for tenant in @kiosks {
    check_frontage(tenant, known)
    check_on_a_route(tenant, @gates)
  }

  // The proof is much quicker with this step.
  prove has_sound_places(self)
  @kiosks.map(tenant => statement_for(tenant, @gates))
}

fn Airport.check_names(self) {
  claim succeeds == has_distinct_names(self)

  if first_repeated(@gates.map(gate => gate.name)) is some(name) {
    fail Problem.repeated_gate(name)
  }

  if first_repeated(@kiosks.map(tenant => tenant.name)) is some(name) {
    fail Problem.repeated_kiosk(name)
  }
}

// Returns the first name that repeats an earlier one, as it was written.
fn first_repeated(names: [Text]) -> Text? {
  claim (result is none) == are_distinct(names)

  keys = names.map(name => name.trim_chars(" ").lower_ascii())
  var seen = Set<Text>()
  for at, key in keys {
    invariant every other: Text { seen.has(other) == keys[..at].has(other) }

    if seen.has(key) { return names[at] }
    seen.add(key)
  }

  none
}

// Goes through the months in order, so that a refusal names the earliest that's wrong.
fn Airport.check_totals(self) {
  claim succeeds == agrees_with_totals(self)

  for month in @total_passengers.keys().sorted() {
    traffic.check_total(@gates, month, @total_passengers[month]) catch e {
      fail Problem.bad_total(e)
    }
  }
}

// Says that one of the gate's routes goes through `place`, whatever its share or its dates.
spec fn goes_through(gate: Gate, place: Text) -> Bool {
  gate.routes.any(route => route.via.has(place))
    or gate.detours.any(detour => detour.routes.any(route => route.via.has(place)))
}

spec fn has_empty_route(gate: Gate) -> Bool {
  gate.routes.any(route => route.via.is_empty())
    or gate.detours.any(detour => detour.routes.any(route => route.via.is_empty()))
}

// Says that every route has places, and that no place on a route or a frontage is misspelled.
spec fn has_sound_places(airport: Airport) -> Bool {
  every gate in airport.gates {
    not has_empty_route(gate) and every place: Text {
      if goes_through(gate, place) { airport.places.has(place) }
    }
  } and every tenant in airport.kiosks { tenant.frontage.all(place => airport.places.has(place)) }
}

fn check_routes(gate: Gate, known: Set<Text>) {
  claim succeeds
    == (not has_empty_route(gate) and every place: Text {
      if goes_through(gate, place) { known.has(place) }
    })

  routes = gate.routes + gate.detours.flat_map(detour => detour.routes)
  if routes.flat_map(route => route.via).first_where(place => not known.has(place)) is some(place) {
    fail Problem.unknown_on_route(gate.name, place)
  }

  // Its passengers would pass no kiosk, and look like lost traffic.
  if routes.any(route => route.via.is_empty()) { fail Problem.empty_route(gate.name) }
}

fn check_frontage(tenant: Kiosk, known: Set<Text>) {
  claim succeeds == tenant.frontage.all(place => known.has(place))

  if tenant.frontage.first_where(place => not known.has(place)) is some(place) {
    fail Problem.unknown_frontage(tenant.name, place)
  }
}

// A kiosk that no route passes would seem to have lost every passenger.
fn check_on_a_route(tenant: Kiosk, gates: [Gate]) {
  claim succeeds == is_on_a_route(tenant, gates)

  if not tenant.has_route(gates) { fail why_on_no_route(tenant) }
}

// A detour only counts in the months that a kiosk's dates cover, so wrong dates can hide one. If
// they're right, the kiosk's gates were probably left out.
fn why_on_no_route(tenant: Kiosk) -> Problem {
  problem = tenant.problem_with_dates() else return :on_no_route(tenant.name)
  :bad_accounts(tenant.name, problem)
}

fn statement_for(tenant: Kiosk, gates: [Gate]) -> Statement {
  proved require are_distinct(gates.map(gate => gate.name))

  claim succeeds == can_be_settled(tenant, gates)
  claim if succeeds {
    result.kiosk == tenant.name
      and result.lines == tenant.settle(gates)
      and result.years == lease_year.settle(tenant, result.lines)
      and result.total_credit.units == cents_credited(result.lines, result.years)
      and result.total_due.units == cents_due(result.lines, result.years)
  }

  name = tenant.name
  lines = tenant.settle(gates) catch e {
    match e {
      traffic.Problem(problem) => fail Problem.bad_traffic(name, problem)
      kiosk.Problem(problem) => fail Problem.bad_accounts(name, problem)
    }
  }

  years = lease_year.settle(tenant, lines) catch e {
    match e {
      kiosk.Problem(problem) => fail Problem.bad_accounts(name, problem)
      lease_year.TooLarge(_) => fail Problem.total_too_large(name)
    }
  }

  (credits, debts) = if years is some(settled) {
    (settled.map(year => year.credit), settled.map(year => year.due))
  } else {
    (lines.map(line => line.settlement.credit), lines.map(line => line.settlement.due))
  }

  total_credit = total(credits) else fail Problem.total_too_large(name)
  total_due = total(debts) else fail Problem.total_too_large(name)
  Statement { kiosk: name, lines, years, total_credit, total_due }
}
