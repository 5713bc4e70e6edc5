// What the server saves, and the rules that it follows. Rows are held in memory, and each change is
// synced to a log on disk before the reply is sent.
import unicode
import server/members
import server/private_rows { Private }
import server/saved_state
import server/store
import ../share/fee { FeeRate }
import ../share/money { AmountOrZero }
import ./book { Book }
import ./book_rules
import ./roles { Role }

// A form shows the message that follows each `where`.
pub type UserName = Text
  where not it.is_blank() and it.char_count() <= 100, "Enter a name of up to 100 characters."

pub type Address = Text
  where not it.is_blank() and it.char_count() <= 100, "Enter an address of up to 100 characters."

// Two addresses are the same if they differ only in capitals, or in spaces at their ends.
pub fn address_key(address: Str) -> Text { unicode.name_key(address) }

// `monthly_rent` is what's expected, and is 0 while the house is vacant. `fee_rate` is for the
// rent that's recorded from now on. `reserve_changes` is a count, since the book has no entry for
// one.
pub data House {
  address: Address,
  monthly_rent: AmountOrZero,
  book: Book,
  fee_rate: FeeRate = 0,
  reserve_changes: Int = 0,
}

pub type State {
  // By user id. Show these to others, and not email addresses.
  pub names: store.Table<Text, UserName> = store.Table(),

  // By id. Each row belongs to the house's owner, and only access.stet can open it for a caller.
  pub houses: store.Table<Text, Private<House>, store.InMemory, HouseIndexes> = store.Table(),
}

pub State is store.Tables

pub data HouseIndexes { owner: store.Index<Text> }

pub HouseIndexes is store.Indexes<Text, Private<House>> {
  fn add_keys(edit self, _id: Text, stored: Private<House>) { @owner.add(stored.owner) }
}

pub const database = saved_state.Database<State>.new()

// Users sign in with an email address that they've shown is theirs. Their session is in a cookie.
pub const store_options: saved_state.Options = saved_state.Options {
  members: members.Options {
    token_transport: :cookie,
    names: :confirmed_emails,
    top_role: Role.admin.rank(),  // so that an admin who leaves can be removed by another
  },
}

pub State is saved_state.Stored {
  keeps_members = true
  keeps_jobs = true
  staff_role = Role.manager.rank()  // The lowest rank for an export that takes `Staff`.

  // This runs after every change, whichever mutation or job made it. If a rule is broken,
  // nothing is saved. Each `proved require` has the prover show that no mutation can break its
  // rule.
  fn rules(before: State, after: State, edit tx: saved_state.Tx) {
    State { names, houses } = after
    is_manager = tx.role >= Role.manager.rank()

    only_own_name = names.all_changes(before.names, (member_id, _, _) => member_id == tx.user_id)
    tx.guard_rule("only a manager can set someone else's name", only_own_name or is_manager)

    is_one_house = houses.all_changes(before.houses, (id, _, _) => {
      houses.all_changes(before.houses, (other_id, _, _) => other_id == id)
    })

    kept_is_one_house = tx.keeps_rule("a change is to one house at most", is_one_house)
    proved require kept_is_one_house

    same_owner = houses.all_changes(before.houses, (_, old_row, new_row) => {
      old_row is none or new_row is none or old_row?.owner == new_row?.owner
    })

    kept_same_owner = tx.keeps_rule("a house never changes owner", same_owner)
    proved require kept_same_owner

    are_covered = houses.all_changes(before.houses, (_, old_row, new_row) => {
      book_rules.payouts_are_covered(book_in(old_row), book_in(new_row))
    })

    kept_are_covered = tx.keeps_rule("a payout is never more than what's left", are_covered)
    proved require kept_are_covered

    are_tracked = houses.all_changes(before.houses, (_, old_row, new_row) => {
      book_rules.transfers_are_tracked(book_in(old_row), book_in(new_row))
    })

    kept_are_tracked = tx.keeps_rule("a payout that's sent has a transfer to make", are_tracked)
    proved require kept_are_tracked

    are_due = houses.all_changes(before.houses, (_, old_row, new_row) => {
      monthly_rent = house_in(old_row)?.monthly_rent else 0
      book_rules.receipts_are_due(book_in(old_row), book_in(new_row), monthly_rent)
    })

    kept_are_due = tx.keeps_rule("more than is due is only saved if it's confirmed", are_due)
    proved require kept_are_due

    are_at_rate = houses.all_changes(before.houses, (_, old_row, new_row) => {
      fee_rate = house_in(old_row)?.fee_rate else 0
      book_rules.fees_are_at_rate(book_in(old_row), book_in(new_row), fee_rate)
    })

    kept_are_at_rate = tx.keeps_rule("only rent bears a fee, at its house's rate", are_at_rate)
    proved require kept_are_at_rate

    are_in_order = houses.all_changes(before.houses, (_, old_row, new_row) => {
      book_rules.repairs_go_in_order(book_in(old_row), book_in(new_row))
    })

    kept_are_in_order =
      tx.keeps_rule("a repair is proposed, then approved, and only then billed", are_in_order)
    proved require kept_are_in_order

    are_unbilled = houses.all_changes(before.houses, (_, old_row, new_row) => {
      book_rules.deposits_go_in_order(book_in(old_row), book_in(new_row))
    })

    kept_are_unbilled =
      tx.keeps_rule("a repair has one deposit at a time, between approval and bill", are_unbilled)
    proved require kept_are_unbilled

    are_confirmed = houses.all_changes(before.houses, (_, old_row, new_row) => {
      book_rules.low_bills_are_confirmed(book_in(old_row), book_in(new_row))
    })

    kept_are_confirmed =
      tx.keeps_rule("after a deposit, a bill under the quote has to be confirmed", are_confirmed)
    proved require kept_are_confirmed

    are_kept = houses.all_changes(before.houses, (_, old_row, new_row) => {
      if new_row is none { return book_in(old_row).is_blank() }
      book_rules.keeps_its_entries(book_in(old_row), book_in(new_row))
    })

    kept_are_kept = tx.keeps_rule("no entry is erased or rewritten", are_kept)
    proved require kept_are_kept

    author = before.names.get(tx.user_id) else ""
    are_signed = houses.all_changes(before.houses, (_, old_row, new_row) => {
      book_rules.steps_are_signed(book_in(old_row), book_in(new_row), author)
    })

    kept_are_signed = tx.keeps_rule("a repair's history says who took each step", are_signed)
    proved require kept_are_signed

    owner_decides = houses.all_changes(before.houses, (_, old_row, new_row) => {
      old_row?.owner == tx.user_id
        or not book_rules.needs_the_owner(book_in(old_row), book_in(new_row))
    })

    kept_owner_decides =
      tx.keeps_rule("only the owner answers a quote or requests a payout", owner_decides)
    proved require kept_owner_decides

    is_owners_own = houses.all_changes(before.houses, (_, old_row, new_row) => {
      old_row?.owner == tx.user_id
        and keeps_its_terms(old_row, new_row)
        and not book_rules.needs_a_manager(book_in(old_row), book_in(new_row))
    })

    kept_managers_only =
      tx.keeps_rule("only a manager keeps the books", is_manager or is_owners_own)
    proved require kept_managers_only

    has_own_address = houses.all_changes(before.houses, (_, old_row, new_row) => {
      stored = new_row else return true
      address = address_in(new_row)
      owned = before.houses.all_with_key(it => it.owner, stored.owner).keys()
      address == address_in(old_row)
        or owned.all(id => address_in(before.houses.get(id)) != address)
    })

    tx.guard_rule("an owner never gets two books for one address", has_own_address)
  }
}

fn house_in(row: Private<House>?) -> House? {
  stored = try row
  stored.read(private_rows.read_as(stored.owner))
}

fn keeps_its_terms(old_row: Private<House>?, new_row: Private<House>?) -> Bool {
  before = house_in(old_row) else return false
  after = house_in(new_row) else return false
  after.address == before.address
    and after.monthly_rent == before.monthly_rent
    and after.fee_rate == before.fee_rate
}

fn address_in(row: Private<House>?) -> Text? { house_in(row).map(it => address_key(it.address)) }

// Before a house is added, and after it's removed, its book counts as empty.
fn book_in(row: Private<House>?) -> Book { house_in(row)?.book else Book { reserve: 0 } }

// For claims, which may look inside any house.
pub spec fn State.saved_book(self, id: Str) -> Book { book_in(@houses.row(id)) }
pub spec fn State.saved_house(self, id: Str) -> House? { house_in(@houses.row(id)) }
