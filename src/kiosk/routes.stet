// Finds whether any route brings passengers past a kiosk.
part of kiosk

spec fn is_in_baseline_year(kiosk: Kiosk, month: YearMonth) -> Bool {
  kiosk.lease.baseline is :year_starting(start) and 0 <= start.months_until(month) < 12
}

spec fn bring_passengers(routes: [Route], kiosk: Kiosk) -> Bool {
  routes.any(route => route.share > 0 and route.via.any(place => kiosk.frontage.has(place)))
}

// Says that a share of some gate's passengers are routed past the kiosk, either usually, or in a
// month of its baseline year or its lease. Otherwise its lack of traffic shows no loss.
pub spec fn is_on_a_route(kiosk: Kiosk, gates: [Gate]) -> Bool {
  gates.any(
    gate => bring_passengers(gate.routes, kiosk)
      or gate.detours.any(
        detour => bring_passengers(detour.routes, kiosk) and any month: YearMonth {
          is_during(detour, month)
            and (is_in_baseline_year(kiosk, month) or is_lease_month(kiosk, month))
        }
      )
  )
}

internal fn Kiosk.has_route(self, gates: [Gate]) -> Bool {
  claim result == is_on_a_route(self, gates)

  gates.any(gate => @is_reached_by(gate.routes))
    or gates.any(
      gate => gate.detours.any(
        detour => @is_measured_during(detour) and @is_reached_by(detour.routes)
      )
    )
}

fn Kiosk.is_reached_by(self, routes: [Route]) -> Bool {
  claim result == bring_passengers(routes, self)

  routes.any(route => route.share > 0 and route.passes(@frontage))
}

fn Kiosk.is_measured_during(self, detour: Detour) -> Bool {
  claim result == any month: YearMonth {
    is_during(detour, month) and (is_in_baseline_year(self, month) or is_lease_month(self, month))
  }

  if @lease.baseline is :year_starting(start) and detour.covers_any(start, 12) { return true }
  (first, count) = @lease_span() else return false
  detour.covers_any(first, count)
}
