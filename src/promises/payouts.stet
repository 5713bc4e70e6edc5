// What requesting, canceling and sending a payout do, and making its transfer.
import server/backend { Staff, Tx, User }
import ../../share/money { Amount }
import ../book { Book, Note, Payout }
import ../overview { Overview }
import ../payouts
import ../promises { Call }
import ../roles { Role }
import ../state { State }

pub fn request_payout(user: User, edit db: State, call: Call, amount: Amount, is_another: Bool) {
  spec before = (old db).saved_book(call.id)
  spec date = call.date()
  spec may_be_a_repeat = any earlier in before.payouts {
    earlier.amount == amount
      and (earlier.status is :requested
        or (earlier.status is :sent(sent_on) and date.day_number() < sent_on.day_number() + 7))
  }

  claim succeeds
    == ((old db).houses.row(call.id)?.owner == user.id
      and amount.units <= before.cents_free()
      and before.payouts.count(payout => payout.requested_on == date) < 10
      and (is_another or not may_be_a_repeat))
  claim if succeeds {
    after = db.saved_book(call.id)
    after == Book { ..before, payouts: after.payouts }
      and after.payouts == before.payouts + [Payout { amount, requested_on: date }]
  }

  payouts.request(user, edit db, call.zone, call.now, call.id, amount, is_another: is_another)
}

// An owner who asks once more, not knowing that the first request arrived, isn't paid twice.
//
// `request_payout` always passes `is_another`, so it would still hold if that were true by default.
// This leaves it out. It's also worded from the harm, so it doesn't share `may_be_a_repeat`.
pub fn request_unawares(user: User, edit db: State, call: Call, amount: Amount) {
  claim every earlier in (old db).saved_book(call.id).payouts {
    earlier.amount != amount or match earlier.status {
      :requested => fails
      :sent(date) => fails or call.date().day_number() >= date.day_number() + 7
      :canceled(_) => true
    }
  }

  payouts.request(user, edit db, call.zone, call.now, call.id, amount)
}

pub fn cancel_payout(user: User, edit db: State, edit tx: Tx, call: Call, number: Int) {
  spec before = (old db).saved_book(call.id)
  claim succeeds
    == (((old db).houses.row(call.id)?.owner == user.id or user.role >= Role.manager.rank())
      and before.payouts.get(number)?.status == :requested)
  claim if succeeds {
    canceled = Payout { ..before.payouts[number], status: :canceled(call.date()) }
    replaces_just(before, db.saved_book(call.id), number, canceled)
  }

  payouts.cancel(user, edit db, edit tx, call.zone, call.now, call.id, number)

  // `cancel` edits one field in place, so the prover has to be shown the whole payout.
  prove identical(db.saved_book(call.id).payouts[number], Payout {
    ..before.payouts[number],
    status: :canceled(call.date()),
  })
}

pub fn send_payout(staff: Staff, edit db: State, edit tx: Tx, call: Call, number: Int, note: Note) {
  spec before = (old db).saved_book(call.id)
  claim if staff.role >= Role.manager.rank() {
    succeeds
      == (before.payouts.get(number) is some(payout)
        and payout.status is :requested
        and payout.amount.units <= before.cents_spare())
  }

  claim if succeeds { before.payouts.get(number)?.status == :requested }
  claim if succeeds {
    sent = Payout {
      ..before.payouts[number],
      status: :sent(call.date()),
      note,
      transfer_due_since: call.now,
    }

    replaces_just(before, db.saved_book(call.id), number, sent)
  }

  payouts.send(staff, edit db, edit tx, call.zone, call.now, call.id, number, note)
}

pub fn make_transfer(staff: Staff, edit db: State, id: Text, number: Int) {
  spec before = (old db).saved_book(id)
  claim if staff.role >= Role.manager.rank() {
    succeeds == (before.payouts.get(number)?.status is some(:sent(_)))
  }

  claim if succeeds {
    made = Payout { ..before.payouts[number], transfer_due_since: none }
    replaces_just(before, db.saved_book(id), number, made)
  }

  payouts.mark_transferred(staff, edit db, id, number)
}

// Whether the book has `payout` at `number`, and is otherwise as it was.
spec fn replaces_just(before: Book, after: Book, number: Int, payout: Payout) -> Bool {
  0 <= number < before.payouts.size
    and identical(after, Book { ..before, payouts: after.payouts })
    and identical(after.payouts[..], before.payouts.with_item_at(number, payout))
}

// No owner is left unpaid because a manager's first screen wasn't told of their transfer.
pub fn show_transfers(user: User, db: State, call: Call) -> List<Overview> {
  claim if succeeds and user.role >= Role.manager.rank() and db.houses.row(call.id) is not none {
    any it in result {
      it.house.id == call.id and it.to_transfer == payouts.transfers_to_make(db.saved_book(call.id))
    }
  }

  overview.list(user, db, call.zone, call.now)
}
