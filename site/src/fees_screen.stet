// The managers' list of a month's fees. For an owner the query is refused, and they get the error
// page.
import fields
import router
import time { YearMonth }
import extra/data_table { column }
import ../../share/direction { isolated }
import ../../share/money { Usd, dollars }
import ../../src/fee_list { HouseFees }
import ./layout { Shell }
import ./overview_parts { Stat }
import ./wording { month_and_year }

view FeesScreen(month: YearMonth? = none) at "/fees" in Shell {
  live listed = await Server.fee_list.for_month(month)

  <title>"Fees"</title>
  <header>
    <hgroup>
      <h1>"Fees for {month_and_year(@listed.month)}"</h1>
      <p>"These go by the day that the rent was received."</p>
    </hgroup>
    <MonthChooser key="{@listed.month}" month={@listed.month}/>
  </header>
  <dl class="stats">
    <Stat label="Rent received" amount={@listed.houses.sum(it => it.rent)}/>
    <Stat label="Management fees" amount={@listed.houses.sum(it => it.fees)}/>
  </dl>
  <FeesTable all={@listed.houses}/>
}

fn show(month: YearMonth) { router.push("/fees?month={month}") }

view MonthChooser(month: YearMonth) {
  <form class="row" on.submit={show(form)}>
    <input aria-label="Month" name="month" type="month" value="{month}" required/>
    <button>"Show"</button>
  </form>
}

data Row { id: Text, address: Text, owner: Text, rent: Usd, fees: Usd }

Row is fields.Fields

fn row_for(house: HouseFees) -> Row {
  HouseFees { id, address, owner, rent, fees } = house
  Row { id, address, owner, rent, fees }
}

view FeesTable(all: [HouseFees]) {
  live columns = [
    column("address", "House", cell_class: "wrap"),
    column("owner", "Owner", cell_class: "wrap"),
    column("rent", "Rent received"),
    column("fees", "Fees"),
  ]
  live table = data_table.table(all.map(row_for), row => row.id, @columns, default_sort: "address")

  <data_table.Table table={@table} label="Fees" empty="No rent was received in this month.">
    view cell(row, field) {
      match field {
        "address" => <a class="address" href="/houses/{row.id}?tab=receipts">
          {isolated(row.address)}
        </a>
        "owner" => "{isolated(row.owner)}"
        "rent" => "{dollars(row.rent)}"
        else => "{dollars(row.fees)}"
      }
    }
  </data_table.Table>
  if @table.page_count > 1 { <data_table.Footer table={@table}/> }
}
