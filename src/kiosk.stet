// A kiosk's records, and the lines that they're settled to. Each job on them has a part of its own,
// and `Kiosk.settle`, in kiosk/settling.stet, puts those together.
must not panic

import time { YearMonth }
import ./relief
import ./rent { Settlement }
import ./traffic { Catchment, Detour, Gate, Route, is_countable, is_during, is_footfall }
import ./units { LeasePercent, Money, Passengers, Traffic, are_distinct, is_nearest, whole }

part kiosk/dates, kiosk/routes, kiosk/measuring, kiosk/pricing, kiosk/settling, kiosk/proofs

// The traffic that the lease assumed.
pub type Baseline =
  | year_starting(YearMonth)  // the kiosk's own traffic in the same calendar month of that year
  | agreed(Passengers)        // the same number every month

pub type CalendarMonth = Int where 1 <= it <= 12, "must be a month from 1 to 12"

pub data Lease {
  minimum: Money,  // for each month
  percent_of_sales: LeasePercent,
  baseline: Baseline,
  relief: relief.Terms,
  first_month: YearMonth? = none,  // where runs are counted from, if it's not the first account
  last_month: YearMonth? = none,
  year_ends: CalendarMonth? = none,  // the month that ends each lease year, if they're trued up
}

// One month from the kiosk's books.
pub data Account {
  month: YearMonth,
  sales: Money,
  paid: Money,  // the rent paid for this month, less any credit already given for it
  minimum: Money? = none,  // in place of the lease's, as after a yearly rise
  percent_of_sales: LeasePercent? = none,  // likewise
  refunded: Money = 0,  // on a final year's last account, what's been returned for that year
}

pub data Kiosk {
  name: Text,
  frontage: List<Text>,  // the places from which a passenger can step up to it
  lease: Lease,
  accounts: List<Account>,
}

// One month of a kiosk's statement.
pub data Line {
  month: YearMonth,
  sales: Money,
  traffic: Traffic,
  is_low: Bool,
  in_relief: Bool,
  settlement: Settlement,
}

pub type Problem =
  | not_consecutive(previous: YearMonth, next: YearMonth)
  | baseline_too_late(start: YearMonth, month: YearMonth)
  | first_month_too_late(first_month: YearMonth, first_account: YearMonth)
  | after_last_month(last_month: YearMonth, last_account: YearMonth)
  | years_without_first_month
  | backdated_without_account(month: YearMonth)
  | misplaced_refund(month: YearMonth)
  | refund_too_large(month: YearMonth, refunded: Money, paid: Money)

Problem is Shown {
  fn text(self) -> Text {
    match self {
      :not_consecutive(previous, next) =>
        "its accounts must be for consecutive months, but {next} follows {previous}"
      :baseline_too_late(start, month) =>
        "its baseline year, which starts in {start}, must end before {month}"
      :first_month_too_late(first_month, first_account) =>
        "its first_month, {first_month}, is after its first account, which is for {first_account}"
      :after_last_month(last_month, last_account) =>
        "its last_month, {last_month}, is before its last account, which is for {last_account}"
      :years_without_first_month => "its lease has year_ends, so it needs a first_month"
      :backdated_without_account(month) =>
        "relief is backdated to {month}, so that month needs an account"
      :misplaced_refund(month) =>
        "refunded can only be on the last account of a final year, and {month} isn't one"
      :refund_too_large(month, refunded, paid) =>
        "refunded is {refunded} in {month}, but only {paid} was paid for that year"
    }
  }
}
