// Why the ledger refuses a call. A call that's refused changes nothing.

import time { Date, YearMonth }

pub type Refusal =
  | owed_more_than_sold(YearMonth)
  | redeemed_more_than_sold(YearMonth)
  | backdated(YearMonth, earliest: Date)

Refusal is Shown {
  fn text(self) -> Text {
    match self {
      :owed_more_than_sold(month) => "pool {month} can't owe the state more than was sold"
      :redeemed_more_than_sold(month) => "pool {month} can't have more redeemed than was sold"
      :backdated(month, earliest) => "pool {month} can't take anything dated before {earliest}"
    }
  }
}
