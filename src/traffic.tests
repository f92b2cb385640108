const january = YearMonth { year: 2026, month: 1 }

fn gate(count: Passengers, take routes: Routes) -> Gate {
  Gate { name: "A1", routes, passengers: Map.of_pairs([(january, count)]) }
}

fn footfall(gates: [Gate], frontage: [Text], month: YearMonth) -> Passengers {
  Catchment(gates, frontage).footfall(month)
}

test "a kiosk sees the passengers of each gate whose route passes it" {
  gates = [
    gate(100, [Route { via: ["hall", "pier A"] }]),
    gate(20, [Route { via: ["hall", "pier B"] }]),
  ]
  expect footfall(gates, ["hall"], january) == 120
  expect footfall(gates, ["pier B"], january) == 20
  expect footfall(gates, ["lounge"], january) == 0
  expect footfall([], ["hall"], january) == 0
}

test "a passenger who doubles back, or passes two sides of a kiosk, counts once" {
  gates = [gate(100, [Route { via: ["hall", "food court", "hall", "pier A"] }])]
  expect footfall(gates, ["hall"], january) == 100
  expect footfall(gates, ["hall", "food court", "hall"], january) == 100
}

test "a gate's passengers are split among its routes" {
  gates = [
    gate(1_000, [Route { share: 62.5, via: ["train"] }, Route { share: 37.5, via: ["bridge"] }]),
  ]
  expect footfall(gates, ["bridge"], january) == 375
  expect footfall(gates, ["bridge", "train"], january) == 1_000
}

test "the count is rounded once, so halves of a passenger don't become two" {
  split = gate(1, [Route { share: 50, via: ["left"] }, Route { share: 50, via: ["right"] }])
  expect footfall([split], ["left", "right"], january) == 1
  expect footfall([split, split], ["left"], january) == 1
}

test "shares have to add up to 100" {
  half = Route { share: 50, via: ["hall"] }
  expect Routes.of([half, half]) is not none
  expect Routes.of([half]) is none and Routes.of([half, half, half]) is none
}

test "a missing count is refused" {
  february = YearMonth { year: 2026, month: 2 }
  expect footfall([gate(5, [Route { via: ["hall"] }])], ["hall"], february) fails :no_count("A1", _)
}

test "a total that doesn't fit is refused" {
  busiest = gate(Int.max_value(), [Route { via: ["hall"] }])
  expect footfall([busiest], ["hall"], january) == Int.max_value()
  expect footfall([busiest, busiest], ["hall"], january) fails :too_many_passengers(_)
}

fn detour(from: YearMonth, through: YearMonth?, place: Text) -> Detour {
  Detour { from, through, routes: [Route { via: [place] }] }
}

test "a detour replaces the usual routes from its first month through its last" {
  months = january.through(YearMonth { year: 2026, month: 6 })
  gates = [
    Gate {
      name: "A1",
      routes: [Route { via: ["hall"] }],
      detours: [detour(months[4], none, "bridge"), detour(months[1], months[2], "tunnel")],
      passengers: Map.of(months, month => (month, 7)),
    },
  ]
  expect months.map(month => footfall(gates, ["hall"], month)) == [7, 0, 0, 7, 0, 0]
  expect months.map(month => footfall(gates, ["tunnel"], month)) == [0, 7, 7, 0, 0, 0]
  expect months.map(month => footfall(gates, ["bridge"], month)) == [0, 0, 0, 0, 7, 7]
}

test "detours may follow each other, but not share a month" {
  months = january.through(YearMonth { year: 2026, month: 4 })
  early = detour(months[0], months[1], "tunnel")
  expect Detours.of([early, detour(months[2], none, "bridge")]) is not none
  expect Detours.of([early, detour(months[1], months[3], "bridge")]) is none
  expect Detours.of([detour(months[3], none, "bridge"), detour(months[0], none, "tunnel")]) is none
}
