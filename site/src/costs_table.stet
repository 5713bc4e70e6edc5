// A house's running costs, newest first.
import fields
import locale
import time { Date }
import extra/data_table { column }
import ../../share/direction { isolated }
import ../../share/money { Usd }
import ../../src/book { Cost }
import ../../src/costs
import ../../src/houses { Standing }
import ./entry_cells { EntryAmount, VoidButton }

data Row {
  number: Int,
  kind: Text,
  date: Date,
  payee: Text,
  note: Text,
  amount: Usd,
  is_void: Bool,
}

Row is fields.Fields

fn row_for(number: Int, cost: Cost) -> Row {
  Cost { kind, payee, amount, date, note, is_void } = cost
  Row { number, kind: kind.label, date, payee, note, amount, is_void }
}

pub view CostsTable(house: Standing, all: [Cost]) {
  live rows = List.filled_by(all.size, i => row_for(i, all[i])).reversed()
  live columns = [
    column("kind", "Cost"),
    column("date", "Paid"),
    column("payee", "Payee", cell_class: "wrap"),
    column("note", "Note", sortable: false, cell_class: "wrap"),
    column("amount", "Amount"),
    data_table.actions_column("Actions", width: 90),
  ]
  live table = data_table.table(@rows, row => "{row.number}", @columns, default_sort: "-date")

  <data_table.Table table={@table} label="Running costs" empty="No cost has been recorded yet.">
    view cell(row, field) {
      match field {
        "amount" => <EntryAmount amount={row.amount} is_void={row.is_void}/>
        "date" => "{locale.date(row.date)}"
        "actions" => <VoidButton
          noun="cost"
          when="it was a mistake"
          amount={row.amount}
          is_void={row.is_void}
          may_void={house.may_manage}
          on.void={await Server.costs.void(house.id, row.number)}
        />
        else => "{isolated(@table.cell_text(row, field))}"
      }
    }
  </data_table.Table>
  if @table.page_count > 1 { <data_table.Footer table={@table}/> }
}
