// Months, as the server and the page both count them.
import time { Date, YearMonth }

pub fn month_of(date: Date) -> YearMonth { YearMonth { year: date.year, month: date.month } }

// A year that's further back than this is taken for a slip in typing.
pub const max_years_back = 10

// The first and the last year whose months rent can be recorded for.
pub fn rent_years(this_year: Int) -> (Int, Int) { (this_year - max_years_back, this_year + 1) }
