// Why the ledger refuses a call. A call that's refused changes nothing.

import time { Date, YearMonth }

import ./terms { Amount, Rate }

pub type Refusal =
  | already_registered(YearMonth)
  | unknown_pool(YearMonth)
  | owed_more_than_sold(YearMonth)
  | redeemed_more_than_sold(YearMonth)
  | backdated(YearMonth, earliest: Date)
  | day_not_after(last_posted: Date)
  | closed(YearMonth)
  | overrecognized(YearMonth, excess: Amount)
  | rate_too_low(YearMonth, actual: Rate)
  | refunded_more_than_left(YearMonth)
  | owed_less_than_zero(YearMonth)
  | sold_more_than_largest(YearMonth)
  | expiry_not_posted(YearMonth, date: Date)

Refusal is Shown {
  fn text(self) -> Text {
    match self {
      :already_registered(month) => "pool {month} is already registered"
      :unknown_pool(month) => "pool {month} isn't registered"
      :owed_more_than_sold(month) => "pool {month} can't owe the state more than was sold"
      :redeemed_more_than_sold(month) => "pool {month} can't have more redeemed than was sold"
      :backdated(month, earliest) => "pool {month} can't take anything dated before {earliest}"
      :day_not_after(last_posted) => "redemptions are already posted through {last_posted}"
      :closed(month) => "pool {month} is closed"
      :overrecognized(month, excess) =>
        "pool {month} can't close until a higher rate reverses {excess} of revenue"
      :rate_too_low(month, actual) =>
        "pool {month} can't catch up to a rate below its actual rate of {actual}"
      :refunded_more_than_left(month) => "pool {month} can't refund more than is left"
      :owed_less_than_zero(month) => "pool {month} can't owe the state less than zero"
      :sold_more_than_largest(month) => "pool {month} can't hold more than the largest amount"
      :expiry_not_posted(month, date) => "pool {month} can't expire until {date} is posted"
    }
  }
}
