// How dates and amounts are put into sentences.
import locale
import time { Date, YearMonth }
import ../../share/money { Usd, dollars }

pub fn month_name(date: Date) -> Text { locale.date(date, :month) }

pub fn month_and_year(month: YearMonth) -> Text { locale.date(month.first_day(), :month_and_year) }

pub fn only(amount: Usd) -> Text {
  if amount == 0 { "nothing" } else { "only {dollars(amount)}" }
}
