// The money that has come in for a house, newest first.
import fields
import locale
import time { Date }
import extra/data_table { column }
import ../../share/direction { isolated }
import ../../share/money { Usd }
import ../../src/book { Receipt }
import ../../src/houses { Standing }
import ../../src/receipts
import ./entry_cells { EntryAmount, VoidButton }
import ./wording { month_and_year }

data Row { number: Int, date: Date, title: Text, note: Text, amount: Usd, fee: Usd?, is_void: Bool }

Row is fields.Fields

fn row_for(number: Int, receipt: Receipt) -> Row {
  Receipt { source, amount, date, note, is_void, is_confirmed: _, fee } = receipt
  title: Text = if source is :rent(month) {
    "Rent for {month_and_year(month)}"
  } else {
    "Owner's top-up"
  }

  Row {
    number,
    date,
    title,
    note,
    amount,
    fee: if source is :rent(_) { fee } else { none },
    is_void,
  }
}

pub view ReceiptsTable(house: Standing, all: [Receipt]) {
  live rows = List.filled_by(all.size, i => row_for(i, all[i])).reversed()
  live columns = [
    column("title", "Receipt", sortable: false),
    column("date", "Received"),
    column("note", "Note", sortable: false, cell_class: "wrap"),
    column("amount", "Amount"),
    column("fee", "Fee"),
    data_table.actions_column("Actions", width: 90),
  ]
  live table = data_table.table(@rows, row => "{row.number}", @columns, default_sort: "-date")

  <data_table.Table table={@table} label="Money in" empty="No rent has been recorded yet.">
    view cell(row, field) {
      match field {
        "amount" => <EntryAmount amount={row.amount} is_void={row.is_void}/>
        "fee" => if row.fee is some(fee) { <EntryAmount amount={fee} is_void={row.is_void}/> }
        "date" => "{locale.date(row.date)}"
        "actions" => <VoidButton
          noun="receipt"
          when="it was a mistake, or the payment bounced"
          amount={row.amount}
          is_void={row.is_void}
          may_void={house.may_manage}
          on.void={await Server.receipts.void(house.id, row.number)}
        />
        else => "{isolated(@table.cell_text(row, field))}"
      }
    }
  </data_table.Table>
  if @table.page_count > 1 { <data_table.Footer table={@table}/> }
}
