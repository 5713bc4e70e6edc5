// A house's payouts, newest first.
import fields
import locale
import time { Date }
import extra/data_table { column }
import ../../share/direction { isolated }
import ../../share/money { Usd, dollars }
import ../../src/houses { Standing }
import ../../src/payouts { ListedPayout }
import ./payout_forms { WaitingPayoutButtons }

data Row { number: Int, date: Date, note: Text, amount: Usd }

Row is fields.Fields

fn row_for(listed: ListedPayout) -> Row {
  ListedPayout { number, payout, .. } = listed
  Row { number, date: payout.requested_on, note: payout.note, amount: payout.amount }
}

pub view PayoutsTable(house: Standing, payee: Str, all: [ListedPayout]) {
  live columns = [
    column("date", "Requested"),
    column("status", "Status", has_data: false),
    column("note", "Reference", sortable: false, cell_class: "wrap"),
    column("amount", "Amount"),
    data_table.actions_column("Actions", width: 160),
  ]
  live table = data_table.table(all.map(row_for).reversed(), row => "{row.number}", @columns)

  <data_table.Table table={@table} label="Payouts" empty="No payout has been requested yet.">
    view cell(row, field) {
      listed = all.get(row.number) else return
      match field {
        "date" => "{locale.date(row.date)}"
        "status" => <Status listed={listed}/>
        "amount" => "{dollars(row.amount)}"
        "note" => "{isolated(row.note)}"
        else => if listed.payout.status is :requested {
          <WaitingPayoutButtons house={house} payee={payee} listed={listed}/>
        }
      }
    }
  </data_table.Table>
  if @table.page_count > 1 { <data_table.Footer table={@table}/> }
}

view Status(listed: ListedPayout) {
  match listed.payout.status {
    :requested if listed.is_on_hold => <span class="status danger">"On hold"</span>
    :requested => <span class="status warning">"Waiting to be sent"</span>
    :sent(date) => <span class="status success">"Sent {locale.date(date)}"</span>
    :canceled(date) => <span class="status">"Canceled {locale.date(date)}"</span>
  }
}
