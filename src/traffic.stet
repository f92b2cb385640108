// Counts the passengers who walk past a kiosk.
must not panic

import time { YearMonth }
import ./units { Passengers, Percent, are_distinct, is_nearest, whole }

// One whole walk, and the share of a gate's passengers who take it.
pub data Route { share: Percent = 100, via: List<Text> }

internal fn Route.passes(self, frontage: [Text]) -> Bool { frontage.any(place => @via.has(place)) }

// Each passenger takes exactly one of their gate's routes, so that none is lost or counted twice.
pub type Routes = List<Route>
  where it.sum(route => i128(route.share.units)) == whole, "must have shares that add up to 100"

// Routes that replace a gate's usual ones, as when a corridor closes. With no `through`, they stay.
pub data Detour { from: YearMonth, through: YearMonth? = none, routes: Routes }
  where from <= (through else from), "ends before it begins"

// Says that `month` is the detour's first month or its last, or is between them.
pub spec fn is_during(detour: Detour, month: YearMonth) -> Bool {
  detour.from.months_until(month) >= 0
    and if detour.through is some(last) { month.months_until(last) >= 0 } else { true }
}

fn Detour.covers(self, month: YearMonth) -> Bool {
  claim result == is_during(self, month)

  if @through is some(last) { @from <= month <= last } else { @from <= month }
}

// Returns whether the detour covers any of the `count` months that begin with `first`.
internal fn Detour.covers_any(self, first: YearMonth, count: Int) -> Bool {
  claim result == any month: YearMonth {
    is_during(self, month) and 0 <= first.months_until(month) < count
  }

  earliest = max(first, @from)
  @covers(earliest) and first.months_until(earliest) < count
}

// Two periods overlap just when one of them begins during the other.
pub type Detours = List<Detour>
  where every i, a in it {
    every j, b in it { i == j or not a.covers(b.from) }
  }, "must not overlap"

// Detours are accepted just when no month is in two of them.
pub proof fn only_overlaps_are_refused(detours: List<Detour>) {
  claim (Detours.of(detours) is none) == any month: YearMonth {
    any i in 0..detours.size {
      any j in 0..i {
        is_during(detours[i], month) and is_during(detours[j], month)
      }
    }
  }
}

pub data Gate {
  name: Text,
  routes: Routes,
  detours: Detours = [],
  passengers: Map<YearMonth, Passengers>,
}

spec fn Gate.routes_in(self, month: YearMonth) -> [Route] {
  claim every detour in @detours {
    if is_during(detour, month) { result == detour.routes }
  }

  claim if not @detours.any(detour => is_during(detour, month)) { result == @routes }

  at = @detours.find_where(detour => is_during(detour, month)) else return @routes
  @detours[at].routes
}

pub type Problem =
  | no_count(gate: Text, month: YearMonth)
  | too_many_passengers(month: YearMonth)
  | wrong_total(month: YearMonth, counted: i128, published: Passengers)

Problem is Shown {
  fn text(self) -> Text {
    match self {
      :no_count(gate, month) =>
        "gate {gate} has no passenger count for {month} (write 0 if it was closed)"
      :too_many_passengers(month) => "there are too many passengers to count in {month}"
      :wrong_total(month, counted, published) =>
        "the gates' counts for {month} add up to {counted}, but total_passengers has {published}"
    }
  }
}

// The share of a gate's passengers who pass any of these places, in hundredths of a percent.
spec fn share_of(routes: [Route], frontage: [Text]) -> Int {
  routes
    .filter(route => route.via.any(place => frontage.has(place)))
    .sum(route => route.share.units)
}

fn share_passing(routes: Routes, frontage: [Text]) -> Int {
  claim result == share_of(routes, frontage)
  claim 0 <= result <= whole

  routes.sum(route => if route.passes(frontage) { route.share.units } else { 0 })
}

spec fn count_of(gate: Gate, month: YearMonth) -> Int { gate.passengers.get(month) else 0 }

// Says that every gate has a count for `month`, and that together they make exactly `total`.
pub spec fn adds_up(gates: [Gate], month: YearMonth, total: Int) -> Bool {
  gates.all(gate => gate.passengers.has(month))
    and gates.sum(gate => count_of(gate, month)) == total
}

pub fn check_total(gates: [Gate], month: YearMonth, published: Passengers) {
  claim succeeds == adds_up(gates, month, published)

  var counted: i128 = 0
  for at, gate in gates {
    invariant counted == gates[..at].sum(each => count_of(each, month))

    counted += gate.passengers.get(month) else fail Problem.no_count(gate.name, month)
  }

  if counted != published { fail Problem.wrong_total(month, counted, published) }
}

// The passengers who pass any of these places, in ten-thousandths of a passenger.
spec fn exact_footfall(gates: [Gate], frontage: [Text], month: YearMonth) -> Int {
  gates.sum(gate => count_of(gate, month) * share_of(gate.routes_in(month), frontage))
}

// Says that `count` is the footfall, that it's no more than the gates saw however the routes wind,
// and that no gap in the records was taken for a closed gate.
pub spec fn is_footfall(count: Int, gates: [Gate], frontage: [Text], month: YearMonth) -> Bool {
  is_nearest(count, exact_footfall(gates, frontage, month), whole)
    and count <= gates.sum(gate => count_of(gate, month))
    and gates.all(gate => gate.passengers.has(month))
}

// Says that every gate has a count for `month`, and that the footfall fits in an Int once rounded.
pub spec fn is_countable(gates: [Gate], frontage: [Text], month: YearMonth) -> Bool {
  gates.all(gate => gate.passengers.has(month))
    and exact_footfall(gates, frontage, month) < Int.max_value() * whole + whole / 2
}

// What `share_passing` gives for a gate's usual routes, and for each of its detours.
data Shares { usual: Int, on_detours: List<Int> }

spec fn are_shares_of(shares: Shares, gate: Gate, frontage: [Text]) -> Bool {
  shares.usual == share_of(gate.routes, frontage)
    and 0 <= shares.usual <= whole
    and shares.on_detours.size == gate.detours.size
    and every at, share in shares.on_detours {
      share == share_of(gate.detours[at].routes, frontage) and 0 <= share <= whole
    }
}

fn Gate.shares_passing(self, frontage: [Text]) -> Shares {
  claim are_shares_of(result, self, frontage)

  Shares {
    usual: share_passing(@routes, frontage),
    on_detours: @detours.map(detour => share_passing(detour.routes, frontage)),
  }
}

// The gates, and the shares of their passengers who pass one kiosk's frontage. Searching the routes
// is slow, so it's done once here, and not for every month.
pub type Catchment {
  pub readonly gates: [Gate],
  pub readonly frontage: [Text],
  shares: List<Shares>,
}
  claim @shares.size == @gates.size
    and every at, gate in @gates { are_shares_of(@shares[at], gate, @frontage) }

pub fn Catchment.new(gates: [Gate], frontage: [Text]) -> Catchment {
  // The passengers of a gate that was listed twice would count twice.
  proved require are_distinct(gates.map(gate => gate.name))

  claim identical(result.gates, gates) and result.frontage == frontage

  Catchment { gates, frontage, shares: gates.map(gate => gate.shares_passing(frontage)) }
}

// Returns how many passengers walked past at least one place of the frontage, to the nearest whole
// passenger.
pub fn Catchment.footfall(self, month: YearMonth) -> Passengers {
  claim succeeds == is_countable(@gates, @frontage, month)
  claim if succeeds { is_footfall(result, @gates, @frontage, month) }

  var total: i128 = 0
  for at, gate in @gates {
    invariant total == exact_footfall(@gates[..at], @frontage, month)
    invariant 0 <= total <= whole * @gates[..at].sum(each => count_of(each, month))
    invariant total <= at * Int.max_value() * whole

    count = gate.passengers.get(month) else fail Problem.no_count(gate.name, month)
    total += i128(count) * @share_in(at, month)
  }

  Passengers.of((total + whole / 2) / whole) else fail Problem.too_many_passengers(month)
}

fn Catchment.share_in(self, gate: Size, month: YearMonth) -> Int {
  require gate < @gates.size

  claim result == share_of(@gates[gate].routes_in(month), @frontage)
  claim 0 <= result <= whole

  shares = @shares[gate]
  at = @gates[gate].detours.find_where(detour => detour.covers(month)) else return shares.usual
  shares.on_detours[at]
}
