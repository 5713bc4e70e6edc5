// A house's statement for one year, to read, print or download.
import csv
import fields
import icons { Icon }
import locale
import extra/data_table { column }
import ../../share/cost_kind { CostKind }
import ../../share/direction { without_direction_codes }
import ../../share/money { dollars }
import ../../share/statement { Line, Movement, Statement }
import ../../src/houses { Standing }
import ./overview_parts { Stat }

pub view StatementPanel(house: Standing, all: [Movement]) {
  var year: Int = house.today.year
  live first_year: Int = all.map(it => it.date.year).min() else house.today.year
  live shown = statement.for_year(all, @year)

  <div class="stack statement">
    <div class="row">
      <select aria-label="Year" value={edit @year}>
        for choice in @first_year..=house.today.year {
          <option value="{choice}">"{choice}"</option>
        }
      </select>
      <button class="ghost end" on.click={download(@shown, "{house.terms.address} {@year}.csv")}>
        <Icon name={icons.download}/>"Download"
      </button>
    </div>
    <dl class="stats">
      <Stat label="Brought forward" amount={@shown.opening}/>
      <Stat label="Rent" amount={@shown.total(:rent)}/>
      if @shown.total(:top_up) > 0 { <Stat label="Top-ups" amount={@shown.total(:top_up)}/> }
      <Stat label="Management fees" amount={@shown.total(:fee)}/>
      for kind in CostKind.all if @shown.total(:cost(kind)) < 0 {
        <Stat label={kind.label} amount={@shown.total(:cost(kind))}/>
      }
      <Stat label="Repair bills" amount={@shown.total(:deposit) + @shown.total(:bill)}/>
      <Stat label="Payouts" amount={@shown.total(:payout)}/>
      <Stat label="Left in hand" amount={@shown.closing}/>
    </dl>
    <Lines lines={@shown.lines}/>
  </div>
}

// These can't be sorted, since a running balance only makes sense in order of date.
data Row { number: Int, kind: Text, date: Text, detail: Text, amount: Text, balance: Text }

Row is fields.Fields

fn row_for(number: Int, line: Line) -> Row {
  Movement { date, kind, detail, amount } = line.movement
  Row {
    number,
    kind: kind.label(),
    date: locale.date(date),
    detail,
    amount: dollars(amount),
    balance: dollars(line.balance),
  }
}

view Lines(lines: [Line]) {
  var query = data_table.Query { page_size: 100 }
  live columns = [
    column("kind", "Entry", sortable: false),
    column("date", "Date", sortable: false),
    column("detail", "Detail", sortable: false, cell_class: "wrap"),
    column("amount", "Amount", sortable: false, numeric: true),
    column("balance", "In hand", sortable: false, numeric: true),
  ]
  live rows = List.filled_by(lines.size, i => row_for(i, lines[i]))
  live table =
    data_table.table(@rows, row => "{row.number}", @columns, @query, on.query: @query = value)

  <data_table.Table table={@table} label="Statement" empty="No money moved in this year."/>
  if @table.page_count > 1 { <data_table.Footer table={@table}/> }
}

fn download(shown: Statement, name: Str) {
  var sheet = csv.Writer.for_people(',', [:general, :words, :words])
  sheet.write_row(["Date", "Entry", "Detail", "Amount (USD)", "In hand (USD)"])
  for line in shown.lines {
    Movement { date, kind, detail, amount } = line.movement
    sheet.write_row([
      "{date}",
      kind.label(),
      without_direction_codes(detail),
      "{amount}",
      "{line.balance}",
    ])
  }

  // Excel needs the byte-order mark to read accented letters.
  Files.download(Files.from_bytes(name, "text/csv", "\u{feff}{sheet.take_text()}"))
}
