// Follows the example in README.md, step by step, so that its buttons and figures stay true.
import test_tabs { BrowserTab, css, open_tab }
import server/scenarios { checkpoint, wait }
import ./account { mailed_code, sign_in_by_form }
import ./main { play }
import ./office { stat_lines, sum_lines }

with scenarios, test_tabs

fn can_draw(tab: BrowserTab) -> Text { tab.texts(css(".headline strong")).join(", ") }

test "the README's example goes from rent to a payout as it says" {
  set_time_limit(120s)
  play(() => {
    (desk, ann) = (open_tab("/"), open_tab("/", browser: "private window"))
    sign_in_by_form(desk, "admin", "a-password")

    since = checkpoint()
    desk.click("People")
    desk.click("Invite someone")
    desk.type("Their name", "Ann")
    desk.type("Their email", "ann@example.com")
    desk.click("Invite")
    ann.visit("/reset#{mailed_code("ann", since)}")
    ann.type("Password", "a-password")
    ann.click("Set password")
    ann.click("Sign in with it")
    sign_in_by_form(ann, "ann", "a-password")

    desk.click("Houses")
    desk.click("Add a house")
    desk.type("Address", "12 Elm Street")
    desk.type("Owner", "Ann")
    desk.press("enter")
    desk.type("Monthly rent", "2,000")
    desk.type("Standing reserve", "500")
    desk.type("Management fee", "8")
    desk.click("Add house")

    desk.click("Record rent")
    desk.click("Record")
    expect sum_lines(desk).has("Management fees −$160.00")
    expect sum_lines(desk).has("In hand $1,840.00") and can_draw(desk) == "$1,340.00"

    desk.click("Propose a repair")
    desk.type("What needs doing", "Roof")
    desk.type("Contractor", "Ace Repairs")
    desk.type("Quote", "1,000")
    desk.click("Propose")

    wait(5s)
    ann.click("Review Roof")
    expect ann.is_visible("Approving takes $1,000.00 off March's payout, and leaves no shortfall.")
    ann.click("Approve")
    expect can_draw(ann) == "$340.00"

    wait(5s)
    desk.click("Enter bill for Roof")
    desk.type("Amount billed", "900")
    desk.click("Save bill")
    expect can_draw(desk) == "$440.00"

    wait(5s)
    ann.click("Request a payout from 12 Elm Street")
    ann.click("Request")

    desk.click("Houses")
    desk.click("Send $440.00")
    desk.click("Mark as sent")
    expect stat_lines(desk)[0] == "In hand $500.00"
    expect desk.texts(css("h2")) == ["Transfers to make"]
    desk.click("Transfer made: $440.00 to Ann (ann@example.com)")
    expect desk.texts(css("h2")).is_empty()
  })
}
