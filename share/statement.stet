// A year's statement for a house, which has all the money that really moved.
import time { Date }
import ./cost_kind { CostKind }
import ./money { Usd }

pub type Kind = rent | top_up | fee | cost(CostKind) | deposit | bill | payout

pub table Kind.label(self) -> Str {
  :rent       => "Rent"
  :top_up     => "Top-up"
  :fee        => "Management fee"
  :cost(kind) => kind.label
  :deposit    => "Repair deposit"
  :bill       => "Repair bill"
  :payout     => "Payout"
}

// Within a day, money that came in is listed before money that went out.
table Kind.place_in_day(self) -> Int {
  :rent    => 0
  :top_up  => 1
  :fee     => 2
  :cost(_) => 3
  :deposit => 4
  :bill    => 5
  :payout  => 6
}

// `amount` is below zero for money that went out. What was typed in `detail` is already isolated.
pub data Movement { date: Date, kind: Kind, detail: Text, amount: Usd }

pub data Line { movement: Movement, balance: Usd }

pub data Statement { opening: Usd, lines: List<Line>, closing: Usd }

pub fn for_year(movements: [Movement], year: Int) -> Statement {
  claim result.opening.units == cents_in(movements.filter(it => it.date.year < year))
  claim result.lines.sum(it => it.movement.amount.units)
    == cents_in(movements.filter(it => it.date.year == year))
  claim result.closing.units == cents_in(movements.filter(it => it.date.year <= year))

  opening = movements.filter(it => it.date.year < year).sum(it => it.amount)
  in_order =
    movements.filter(it => it.date.year == year).sorted_by(it => (it.date, it.kind.place_in_day()))
  var balance = opening, lines = List<Line>()
  for movement in in_order {
    balance += movement.amount
    lines.push(Line { movement, balance })
  }

  Statement { opening, lines, closing: balance }
}

pub spec fn cents_in(movements: [Movement]) -> Int { movements.sum(it => it.amount.units) }

pub fn Statement.total(self, kind: Kind) -> Usd {
  @lines.filter(line => line.movement.kind == kind).sum(line => line.movement.amount)
}
