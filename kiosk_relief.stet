// Works out the traffic that an airport's kiosks lost, their rent relief and each month's credit.
// Build an `Airport`, or decode one from JSON, and call its `settle`.
pub module

import ./src/airport
import ./src/kiosk
import ./src/lease_year
import ./src/relief
import ./src/rent
import ./src/traffic
import ./src/units

// The records.
pub type Airport = airport.Airport
pub type Gate = traffic.Gate
pub type Route = traffic.Route
pub type Routes = traffic.Routes
pub type Detour = traffic.Detour
pub type Detours = traffic.Detours
pub type Kiosk = kiosk.Kiosk
pub type Lease = kiosk.Lease
pub type Baseline = kiosk.Baseline
pub type ReliefTerms = relief.Terms
pub type Account = kiosk.Account

// The quantities in them.
pub type Amount = units.Amount
pub type Money = units.Money
pub type Percentage = units.Percentage
pub type Percent = units.Percent
pub type LeasePercent = units.LeasePercent
pub type Passengers = units.Passengers
pub type MonthCount = relief.MonthCount
pub type CalendarMonth = kiosk.CalendarMonth

// What `settle` returns.
pub type Statement = airport.Statement
pub type Line = kiosk.Line
pub type Traffic = units.Traffic
pub type Settlement = rent.Settlement
pub type Year = lease_year.Year
pub type YearStatus = lease_year.Status

// Why it refuses the records. A Problem may hold one of the other two.
pub type Problem = airport.Problem
pub type TrafficProblem = traffic.Problem
pub type AccountsProblem = kiosk.Problem

// What a ReliefTerms makes of one month's traffic.
pub type Standing = relief.Standing
