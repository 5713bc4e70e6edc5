// How dates are put into sentences.
import locale
import time { Date, YearMonth }

pub fn month_name(date: Date) -> Text { locale.date(date, :month) }

pub fn month_and_year(month: YearMonth) -> Text { locale.date(month.first_day(), :month_and_year) }
