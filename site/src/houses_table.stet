// Every house, for a manager to search, and to record the month's rent from.
import fields
import extra/data_table { column }
import ../../share/direction { isolated }
import ../../share/money { Usd, dollars }
import ../../src/houses { Standing }
import ./receipt_forms { RentForm }

// `spare` is what's free to draw, or is below zero by the shortfall, so that one sort finds both.
data Row {
  id: Text,
  address: Text,
  owner: Text,
  balance: Usd,
  held: Usd,
  spare: Usd,
  rent_due: Usd,
}

Row is fields.Fields

fn row_for(house: Standing) -> Row {
  Row {
    id: house.id,
    address: house.terms.address,
    owner: house.owner,
    balance: house.totals.balance(),
    held: house.totals.held(),
    spare: house.totals.available() - house.totals.shortfall(),
    rent_due: house.rent_due,
  }
}

pub view HousesTable(all: [Standing]) {
  live columns = [
    column("address", "House", cell_class: "wrap"),
    column("owner", "Owner", filter: true, cell_class: "wrap"),
    column("balance", "In hand"),
    column("held", "To hold back"),
    column("spare", "Free to draw"),
    column("rent_due", "This month's rent"),
  ]
  live table = data_table.table(all.map(row_for), row => row.id, @columns, default_sort: "address")

  <data_table.DataTable table={@table} label="Houses">
    view cell(row, field) {
      match field {
        "address" => <a class="address" href="/houses/{row.id}">{isolated(row.address)}</a>
        "owner" => "{isolated(row.owner)}"
        "balance" => "{dollars(row.balance)}"
        "held" => "{dollars(row.held)}"
        "spare" if row.spare < 0 => <span class="danger">"{dollars(-row.spare)} short"</span>
        "spare" => "{dollars(row.spare)}"
        else => if all.first_where(it => it.id == row.id) is some(house) {
          <RentCell house={house}/>
        }
      }
    }
  </data_table.DataTable>
}

view RentCell(house: Standing) {
  var is_recording = false

  if house.rent_due > 0 {
    <button
      class="small"
      aria-label="Record {dollars(house.rent_due)} for {house.terms.address}"
      on.click={@is_recording = true}
    >
      "Record {dollars(house.rent_due)}"
    </button>
  } else if house.terms.monthly_rent == 0 {
    <span class="status">"Vacant"</span>
  } else {
    <span class="status success">"Paid"</span>
  }
  if @is_recording {
    <RentForm key={house.id} house={house} on.close={@is_recording = false}/>
  }
}
