// How dates are put into sentences.
import locale
import time { Date }

pub fn month_name(date: Date) -> Text { locale.date(date, :month) }
