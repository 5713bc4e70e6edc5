// Months, as the server and the page both count them.
import time { Date, YearMonth }

pub fn month_of(date: Date) -> YearMonth { YearMonth { year: date.year, month: date.month } }
