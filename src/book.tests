pub fn day(text: Str) -> Date { Date.parse(text) else panic("that isn't a date") }

pub fn month(text: Str) -> YearMonth { YearMonth.parse(text) else panic("that isn't a month") }

pub fn rent_of(amount: Amount, for_month: Str = "2027-03", on: Str = "2027-03-01") -> Receipt {
  Receipt { source: :rent(month(for_month)), amount, date: day(on) }
}

pub fn repair_of(quote: Amount, stage: Stage) -> Repair {
  Repair { proposal: Proposal { title: "Boiler", contractor: "Ace Heating", quote }, stage }
}

pub fn bill_of(amount: Amount, on: Str = "2027-03-01") -> Bill { Bill { amount, date: day(on) } }

pub fn deposit_of(amount: Amount, on: Str = "2027-03-01") -> Deposit {
  Deposit { amount, date: day(on) }
}

pub fn payout_of(amount: Amount, status: PayoutStatus = :requested) -> Payout {
  Payout { amount, requested_on: day("2027-02-20"), status }
}

// This has every kind of entry, each with an amount of its own, so a wrong one shows in a total.
pub fn busy_book() -> Book {
  Book {
    reserve: 500,
    receipts: [
      rent_of(2_000, "2027-02", "2027-02-03"),
      rent_of(1_500, "2027-03", "2027-02-27"),
      Receipt { ..rent_of(499), is_void: true },
      Receipt { source: :top_up, amount: 70, date: day("2027-03-01") },
    ],
    repairs: [
      repair_of(11, :proposed),
      repair_of(300, :approved),
      repair_of(13, :declined),
      repair_of(17, :withdrawn),
      repair_of(200, :billed(bill_of(240.5, "2027-02-10"))),
    ],
    payouts: [
      payout_of(1_000, :sent(day("2027-02-28"))),
      payout_of(150, :sent(day("2027-03-01"))),
      payout_of(19, :canceled(day("2027-03-01"))),
      payout_of(400),
    ],
  }
}

test "each entry counts toward its own total, or toward none" {
  totals = busy_book().totals()
  expect totals == Totals {
    rent: 3_500,
    top_ups: 70,
    bills: 240.5,
    sent: 1_150,
    requested: 400,
    reserve: 500,
    quotes: 300,
  }

  expect totals.balance() == 2_179.5 and totals.held() == 800
  expect totals.sendable() == 1_379.5 and totals.available() == 979.5 and totals.shortfall() == 0
}

test "a deposit is paid out of its quote, and is then part of its bill" {
  var book = busy_book()
  book.repairs[1].deposit = deposit_of(120)
  book.repairs[4].deposit = deposit_of(45)
  expect book.totals() == Totals { ..busy_book().totals(), bills: 360.5, quotes: 180 }
  expect book.totals().balance() == 2_059.5 and book.totals().available() == 979.5
}

test "a new house is short of its whole reserve" {
  totals = Book { reserve: 500 }.totals()
  expect totals.sendable() == 0 and totals.available() == 0 and totals.shortfall() == 500
}

test "a month has the rent that pays for it, and the payouts that were sent in it" {
  book = busy_book()
  expect book.rent_for(month("2027-03")) == 1_500 and book.sent_in(month("2027-03")) == 150
  expect book.rent_for(month("2026-03")) == 0 and book.sent_in(month("2026-03")) == 0
}
