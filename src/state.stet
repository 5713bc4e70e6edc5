// What the server saves, and the rules that it follows. Rows are held in memory, and each change is
// synced to a log on disk before the reply is sent.
import unicode
import server/members
import server/private_rows { Private }
import server/saved_state
import server/store
import ../share/fee { FeeRate }
import ../share/money { AmountOrZero }
import ./book { Book }
import ./book_rules
import ./roles { Role }

// A form shows the message that follows each `where`.
pub type UserName = Text
  where not it.is_blank() and it.char_count() <= 100, "Enter a name of up to 100 characters."

pub type Address = Text
  where not it.is_blank() and it.char_count() <= 100, "Enter an address of up to 100 characters."

// Two addresses are the same if they differ only in capitals, or in spaces at their ends.
pub fn address_key(address: Str) -> Text { unicode.name_key(address) }

// `monthly_rent` is what's expected, and is 0 while the house is vacant. `fee_rate` is for the
// rent that's recorded from now on. `reserve_changes` counts the edits to the reserve, which leave
// no entry in the book, for `figure_changes_of` in houses.stet.
pub data House {
  address: Address,
  monthly_rent: AmountOrZero,
  book: Book,
  fee_rate: FeeRate = 0,
  reserve_changes: Int = 0,
}

pub type State {
  // By user id. Anyone can take any name, so a manager who's told whom to pay is also shown the
  // email address, from `account.emails`. An owner is never shown anyone else's.
  pub names: store.Table<Text, UserName> = store.Table(),

  // By id. Each row belongs to the house's owner, and only access.stet can open it for a caller.
  pub houses: store.Table<Text, Private<House>, store.InMemory, HouseIndexes> = store.Table(),
}

pub State is store.Tables

pub data HouseIndexes { owner: store.Index<Text> }

pub HouseIndexes is store.Indexes<Text, Private<House>> {
  fn add_keys(edit self, _id: Text, stored: Private<House>) { @owner.add(stored.owner) }
}

pub const database = saved_state.Database<State>.new()

// Users sign in with an email address that they've shown is theirs. Their session is in a cookie.
pub const store_options: saved_state.Options = saved_state.Options {
  members: members.Options {
    token_transport: :cookie,
    names: :confirmed_emails,
    top_role: Role.admin.rank(),  // so that an admin who leaves can be removed by another
  },
}

pub State is saved_state.Stored {
  keeps_members = true
  keeps_jobs = true
  staff_role = Role.manager.rank()  // The lowest rank for an export that takes `Staff`.

  // This runs after every change, whichever mutation or job made it. If a rule is broken, nothing
  // is saved.
  //
  // A `guard_rule` is only checked as it runs. A `keeps_rule` is also proved, by the `proved
  // require` after it, which has the prover show that no mutation can break it. That needs a line
  // of its own, and a name for the result. The pairs aren't in a helper, so that the prover and
  // `stet review` each report a rule by itself.
  fn rules(before: State, after: State, edit tx: saved_state.Tx) {
    State { names, houses } = after  // A new table won't compile until it's listed here.
    change = Change { before: before.houses, after: houses }
    is_manager = tx.role >= Role.manager.rank()

    // ## Houses

    one_house_changes = tx.keeps_rule("a change is to one house at most", change.is_to_one_house())
    proved require one_house_changes

    owners_stay = tx.keeps_rule("a house never changes owner", change.every_row(keeps_its_owner))
    proved require owners_stay

    tx.guard_rule(
      "an owner never gets two books for one address",
      change.every_row((old_row, new_row) => has_own_address(before, old_row, new_row)),
    )

    entries_stay =
      tx.keeps_rule("no entry is erased or rewritten", change.every_row(loses_no_entry))
    proved require entries_stay

    // ## Money

    payouts_are_covered = tx.keeps_rule(
      "a payout is never more than what's left",
      change.every_book(book_rules.payouts_are_covered),
    )
    proved require payouts_are_covered

    transfers_are_tracked = tx.keeps_rule(
      "a payout that's sent has a transfer to make",
      change.every_book(book_rules.transfers_are_tracked),
    )
    proved require transfers_are_tracked

    receipts_are_due = tx.keeps_rule(
      "more than is due is only saved if it's confirmed",
      change.every_row(adds_only_what_is_due),
    )
    proved require receipts_are_due

    fees_are_at_rate = tx.keeps_rule(
      "only rent bears a fee, at its house's rate",
      change.every_row(takes_fees_at_its_rate),
    )
    proved require fees_are_at_rate

    // ## Repairs

    repairs_go_in_order = tx.keeps_rule(
      "a repair is proposed, then approved, and only then billed",
      change.every_book(book_rules.repairs_go_in_order),
    )
    proved require repairs_go_in_order

    deposits_go_in_order = tx.keeps_rule(
      "a repair has one deposit at a time, between approval and bill",
      change.every_book(book_rules.deposits_go_in_order),
    )
    proved require deposits_go_in_order

    low_bills_are_confirmed = tx.keeps_rule(
      "after a deposit, a bill under the quote has to be confirmed",
      change.every_book(book_rules.low_bills_are_confirmed),
    )
    proved require low_bills_are_confirmed

    author = before.names.get(tx.user_id) else ""
    steps_are_signed = tx.keeps_rule(
      "a repair's history says who took each step",
      change.every_book((was, now) => book_rules.steps_are_signed(was, now, author)),
    )
    proved require steps_are_signed

    // ## Who may do what

    owner_decides = tx.keeps_rule(
      "only the owner answers a quote or requests a payout",
      change.every_row((old_row, new_row) => is_owner_if_needed(tx.user_id, old_row, new_row)),
    )
    proved require owner_decides

    is_owners_own =
      change.every_row((old_row, new_row) => needs_only_owner(tx.user_id, old_row, new_row))
    manager_keeps_books =
      tx.keeps_rule("only a manager keeps the books", is_manager or is_owners_own)
    proved require manager_keeps_books

    only_own_name = names.all_changes(before.names, (member_id, _, _) => member_id == tx.user_id)
    tx.guard_rule("only a manager can set someone else's name", only_own_name or is_manager)
  }
}

// ## What the rules ask

type Houses = store.Table<Text, Private<House>, store.InMemory, HouseIndexes>

// A house's row is none before it's added, and after it's removed.
type Row = Private<House>?

data Change { before: read Houses, after: read Houses }

// Whether `holds` for each house that changed, given its row before and after.
fn Change.every_row(self, holds: pure fn(Row, Row) -> Bool) -> Bool {
  @after.all_changes(@before, (_, old_row, new_row) => holds(old_row, new_row))
}

// The same for a rule that only needs the house's book.
fn Change.every_book(self, holds: pure fn(Book, Book) -> Bool) -> Bool {
  @every_row((old_row, new_row) => holds(book_in(old_row), book_in(new_row)))
}

fn Change.is_to_one_house(self) -> Bool {
  @after.all_changes(@before, (id, _, _) => {
    @after.all_changes(@before, (other_id, _, _) => other_id == id)
  })
}

fn keeps_its_owner(old_row: Row, new_row: Row) -> Bool {
  old_row is none or new_row is none or old_row?.owner == new_row?.owner
}

fn has_own_address(before: State, old_row: Row, new_row: Row) -> Bool {
  stored = new_row else return true
  address = address_in(new_row)
  owned = before.houses.all_with_key(it => it.owner, stored.owner).keys()
  address == address_in(old_row) or owned.all(id => address_in(before.houses.get(id)) != address)
}

fn loses_no_entry(old_row: Row, new_row: Row) -> Bool {
  if new_row is none { return book_in(old_row).is_blank() }
  book_rules.keeps_its_entries(book_in(old_row), book_in(new_row))
}

fn adds_only_what_is_due(old_row: Row, new_row: Row) -> Bool {
  monthly_rent = house_in(old_row)?.monthly_rent else 0
  book_rules.receipts_are_due(book_in(old_row), book_in(new_row), monthly_rent)
}

fn takes_fees_at_its_rate(old_row: Row, new_row: Row) -> Bool {
  fee_rate = house_in(old_row)?.fee_rate else 0
  book_rules.fees_are_at_rate(book_in(old_row), book_in(new_row), fee_rate)
}

// Whether this user is the house's owner, if the change needs that.
fn is_owner_if_needed(user_id: Str, old_row: Row, new_row: Row) -> Bool {
  old_row?.owner == user_id or not book_rules.needs_the_owner(book_in(old_row), book_in(new_row))
}

// Whether this user is the house's owner, and the change needs no manager.
fn needs_only_owner(user_id: Str, old_row: Row, new_row: Row) -> Bool {
  old_row?.owner == user_id
    and keeps_its_terms(old_row, new_row)
    and not book_rules.needs_a_manager(book_in(old_row), book_in(new_row))
}

fn house_in(row: Row) -> House? {
  stored = try row
  stored.read(private_rows.read_as(stored.owner))
}

fn keeps_its_terms(old_row: Row, new_row: Row) -> Bool {
  before = house_in(old_row) else return false
  after = house_in(new_row) else return false
  after.address == before.address
    and after.monthly_rent == before.monthly_rent
    and after.fee_rate == before.fee_rate
}

fn address_in(row: Row) -> Text? { house_in(row).map(it => address_key(it.address)) }

// Before a house is added, and after it's removed, its book counts as empty.
fn book_in(row: Row) -> Book { house_in(row)?.book else Book { reserve: 0 } }

// For claims, which may look inside any house.
pub spec fn State.saved_book(self, id: Str) -> Book { book_in(@houses.row(id)) }
pub spec fn State.saved_house(self, id: Str) -> House? { house_in(@houses.row(id)) }
