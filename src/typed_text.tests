// What someone typed never reverses or reorders anything outside itself. src/dialogs.tests asks the
// same of each dialog, and test/drawn_order.py looks at what Chromium really draws.
import calls { Edit, Seen }
import test_tabs { BrowserTab, css }
import unicode
import server/scenarios { wait }
import ../share/direction { isolated }
import ../share/money { Usd }
import ./account
import ./book { Proposal, deposit_of }
import ./costs { NewCost }
import ./houses { Terms }
import ./main { play }
import ./office { Office, cost_of, open_office }
import ./payouts
import ./people
import ./repairs

// Each has one §, and nothing that the app's own words have, so the two can be told apart.
pub const unruly_texts: List<Text> = ["§שרה", "§محمد\u{2069}\u{202e}", "§\u{202e}\u{2067}"]

// A browser keeps text to itself if it's between U+2068 and U+2069, within one paragraph. So this
// asks that all right-to-left text is, that nothing else is in there with it, and that no other
// code for a direction is left to act.
pub fn keeps_its_order(shown: Str) -> Bool {
  var isolate: Text? = none
  for c in shown.chars {
    match c {
      '\u{2068}' if isolate is none => isolate = ""
      '\u{2069}' if isolate is some(held) => {
        if held.split_text("§").size > 2 or held.chars.any(is_the_apps) { return false }
        isolate = none
      }
      '\u{202a}'..='\u{202e}' | '\u{2066}'..='\u{2069}' => return false
      '\n' | '\r' | '\u{1c}'..='\u{1e}' | '\u{85}' | '\u{2029}' if isolate is not none =>
        return false
      else => if edit isolate is some(held) {
        held.push_char(c)
      } else if c == '\u{200f}' or unicode.script(c) is :hebrew | :arabic | :adlam {
        return false
      }
    }
  }

  isolate is none
}

fn is_the_apps(c: Char) -> Bool {
  c is 'a'..='z' | 'A'..='Z' | '$' | '(' | ')' | '·' | '“' | '”'
}

// Every code for a direction, every end of a paragraph, and some of what's written between them.
const pieces: List<Text> = "\u{202a} \u{202b} \u{202c} \u{202d} \u{202e} \u{2066} \u{2067} \u{2068} \u{2069} \u{200e} \u{200f} \u{61c} \n \r \u{1c} \u{1e} \u{85} \u{2029} \t ש م \u{fb1d} \u{fefc} \u{1e900} ٣ 3 , é".split_text(
  " "
).map(it => Text(it))

test "any text keeps to itself once it's isolated, and loses no letter" (picks: List<u8>) {
  typed = picks.map(pick => pieces[Int(pick) % pieces.size]).join("")
  expect keeps_its_order("Owned by {isolated(typed)} · $2,000.00 a month")
  expect letters_of(isolated(typed)) == letters_of(typed)
}

fn letters_of(text: Str) -> Text {
  var letters = ""
  for c in text.chars {
    if not unicode.is_default_ignorable(c) { letters.push_char(c) }
  }

  letters
}

pub fn expect_order_kept(tab: BrowserTab) {
  expect tab.screen().contains("§")
  for shown in tab.texts(css("body")) + [tab.title()] { expect keeps_its_order(shown) }
}

// Every list has a row, and everything that can be typed is `typed`.
fn office_with(typed: Text) -> Office {
  firm = open_office(fee_rate: 8)
  Office { manager, owner, house_id, .. } = firm
  _ = owner.send(Server.account.rename(Edit.of("ann", typed)))
  _ = manager.send(Server.account.rename(Edit.of("Admin", typed)))
  _ = manager.send(Server.houses.change(house_id, Edit.of(firm.terms(), Terms {
    ..firm.terms(),
    address: typed,
  })))

  manager.send(Server.people.invite(typed, "שרה@דוגמה.קום", :owner))
  firm.collect(2_000, note: typed)
  firm.pay(NewCost { ..cost_of(5), payee: typed, note: typed })
  for i in 0..3 {
    job = Proposal {
      title: typed,
      contractor: typed,
      quote: Usd.units(10_00 + i),
      description: typed,
    }

    manager.send(Server.repairs.propose(house_id, job))
    if i == 0 { continue }
    firm.approve(i)
    manager.send(Server.repairs.record_deposit(house_id, i, Seen.of(2), deposit_of(5), typed))
  }

  firm.bill(2, 20)
  firm.draw(100)
  firm.draw(200)
  manager.send(Server.payouts.send(house_id, 0, typed))
  firm
}

test "nothing that was typed reorders any screen" with scenarios, test_tabs {
  set_time_limit(120s)
  typed = each(unruly_texts)
  play(() => {
    firm = office_with(typed)
    tabs = ["repairs", "receipts", "costs", "payouts", "statement"]
    for person in [firm.owner, firm.manager] {
      tab = person.open_tab("/")
      for address in ["/", "/account"] + tabs.map(name => "/houses/{firm.house_id}?tab={name}") {
        tab.visit(address)
        expect_order_kept(tab)
      }
    }

    desk = firm.manager.open_tab("/")
    for (address, presses) in managers_paths(firm) {
      desk.visit(address)
      expect_order_kept(desk)
      for press in presses {
        desk.click(press)
        expect_order_kept(desk)
      }
    }
  })
}

// Each is an address, and what to press there to bring up more of what was typed.
fn managers_paths(firm: Office) -> List<(Text, List<Text>)> {
  [
    ("/", ["To bill (1)", "With owners (1)"]),
    ("/", ["Add a house", css("[role=combobox]")]),
    ("/", ["Send $200.00", "Mark as sent"]),
    ("/fees", []),
    ("/people", ["Change שרה@דוגמה.קום", "Send a new link"]),
  ]
}

test "an owner with a Hebrew name can be found and chosen" with scenarios, test_tabs {
  play(() => {
    firm = open_office()
    _ = firm.owner.send(Server.account.rename(Edit.of("ann", "שרה לוי")))
    tab = firm.manager.open_tab("/")
    tab.click("Add a house")
    tab.type("Address", "7 Oak Lane")
    tab.type("Owner", "שרה ל")
    tab.press("enter")
    tab.type("Monthly rent", "900")
    tab.type("Standing reserve", "0")
    tab.click("Add house")
    expect tab.has_text(css("main hgroup p"), "Owned by \u{2068}שרה לוי\u{2069} · $900.00 a month")
  })
}

test "a statement's download has the words with no codes around them" with scenarios, test_tabs {
  play(() => {
    firm = open_office()
    firm.collect(2_000, note: "שרה\u{202e}")
    tab = firm.owner.open_tab("/houses/{firm.house_id}?tab=statement")
    tab.click("Download")
    expect tab.downloads()[0].text().replace(`"`, "").lines()[1]
      == "2027-03-01,Rent,שרה,2000.00,2000.00"
  })
}

test "nothing that was typed reorders the question about someone else's edit"
    with scenarios, test_tabs {
  (typed, is_address) = (each(unruly_texts), each(false, true))
  play(() => {
    firm = open_office()
    tab = firm.manager.open_tab(if is_address { "/houses/{firm.house_id}" } else { "/account" })
    if is_address { tab.click("Edit house") }
    tab.type(if is_address { "Address" } else { "Name" }, "Mine")
    terms = firm.terms()
    _ = firm.manager.send(Server.houses.change(firm.house_id, Edit.of(terms, Terms {
      ..terms,
      address: typed,
    })))

    _ = firm.manager.send(Server.account.rename(Edit.of("Admin", typed)))
    wait(5s)
    tab.click(if is_address { "Save" } else { "Change name" })
    expect tab.is_visible("Keep mine")
    expect_order_kept(tab)
    tab.click("Use theirs")
    expect tab.value(if is_address { "Address" } else { "Name" }) == typed
  })
}

test "nothing that was typed reorders the notice that quotes a note whose form has gone"
    with scenarios, test_tabs {
  typed = each(unruly_texts)
  play(() => {
    firm = open_office()
    _ = firm.propose("Roof", 100)
    tab = firm.owner.open_tab("/")
    tab.click("Review Roof")
    tab.click("Decline")
    tab.type("Tell your manager why (optional)", typed)
    firm.withdraw(0)
    wait(5s)
    expect_order_kept(tab)
  })
}
