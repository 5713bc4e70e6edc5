// How dates, amounts and people are put into sentences.
import locale
import time { Date, YearMonth }
import ../../share/direction { isolated }
import ../../share/money { Usd, dollars }
import ../../src/houses { Standing }

pub fn month_name(date: Date) -> Text { locale.date(date, :month) }

pub fn month_and_year(month: YearMonth) -> Text { locale.date(month.first_day(), :month_and_year) }

pub fn only(amount: Usd) -> Text {
  if amount == 0 { "nothing" } else { "only {dollars(amount)}" }
}

// Whom a manager is to pay. Anyone can take any name, so it's the email address that says who.
pub fn payee_of(house: Standing, emails: Map<Text, Text>) -> Text {
  email = emails.get(house.owner_id) else "email address not loaded"
  "{isolated(house.owner)} ({isolated(email)})"
}
