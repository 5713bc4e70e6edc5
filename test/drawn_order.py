#!/usr/bin/env python3
"""Reads names and the words around them in the order that Chromium draws their letters, which a
scene can't do. The admin owns the house too."""
import json
import os
import pathlib
import sys
import tempfile

import chromium
from built_server import LOGIN, Client, running_in, sign_in

FALSE_ADDRESS = "Bob Ray (bob@example.com), since Jan 8"

# After the first, each tries to get out of whatever is put around a name.
FALSE_NAMES = [
    FALSE_ADDRESS + ending
    for ending in ["\u202e", "\u2069\u2069\u202c\u202e", "\u202e\u2067\u2067", "\u05d0\u2029\u202e"]
]

HONEST_NAMES = ["שרה לוי", "محمد حسن"]

LETTERS_FROM_THE_LEFT = """element => {
    element.style.whiteSpace = "nowrap"
    const letters = [], range = new Range(), texts = document.createTreeWalker(element, NodeFilter.SHOW_TEXT)
    for (let text; text = texts.nextNode();) {
        for (let i = 0; i < text.length; i++) {
            range.setStart(text, i)
            range.setEnd(text, i + 1)
            const box = range.getBoundingClientRect()
            if (box.width > 0 && !/\\p{Cf}/u.test(text.data[i])) letters.push([box.x + box.width / 2, text.data[i]])
        }
    }
    return letters.sort((a, b) => a[0] - b[0]).map(letter => letter[1]).join("")
}"""


def check_drawn(tab, selector, words):
    drawn = tab.wait_for(f"({LETTERS_FROM_THE_LEFT})(document.querySelector({json.dumps(selector)}))")
    assert words in drawn, ascii((selector, drawn))


def rename(admin, name):
    admin.call("account/rename", change={"was": admin.call("account/my_name"), "now": name})


def check_whom_to_pay(admin, tab, house, number):
    email = f"({LOGIN['email']})"
    admin.call("payouts/request", id=house, amount=300, is_another=True)
    tab.visit(os.environ["URL"])
    check_drawn(tab, ".to-send p", f"{email}, since ")
    tab.click("[aria-label='Send $300.00']")
    check_drawn(tab, ".form-dialog h2", email)
    tab.click(".form-dialog .primary")
    check_drawn(tab, "[data-kind=success]", f"{email}, if it's still under")
    check_drawn(tab, ".to-transfer p", f"{email}, since ")
    admin.call("payouts/mark_transferred", id=house, number=number)


def check_house(admin, tab, house, name):
    tiles = {"title": "Roof", "contractor": name, "quote": 1000, "description": "3 rows of tiles"}
    admin.call("repairs/propose", id=house, proposal=tiles)
    tab.visit(f"{os.environ['URL']}/houses/{house}")
    check_drawn(tab, "main hgroup p", f"Owned by {name[::-1]} · $2,000.00 a month")
    check_drawn(tab, ".repairs .as-typed", f"{name[::-1]} · 3 rows of tiles")


if not chromium.PATH:
    pathlib.Path(os.environ["SKIP_FILE"]).write_text("Chromium isn't installed.")
    sys.exit()

with tempfile.TemporaryDirectory() as folder, running_in(folder), chromium.open_tab() as tab:
    admin = Client(sign_in())
    for cookie in admin.cookie.split("; "):
        name, value = cookie.split("=", 1)
        tab.send("Network.setCookie", name=name, value=value, url=os.environ["URL"])

    terms = {"address": "12 Elm Street", "monthly_rent": 2000, "reserve": 0, "fee_rate": 8}
    house = admin.call("houses/add", owner_id=admin.call("people/list")[0]["id"], terms=terms)
    today = admin.call("houses/one", id=house)["today"]
    rent = {"amount": 2000, "date": today}
    admin.call("receipts/record_rent", id=house, changes_seen=0, month=today[:7], payment=rent)

    for number, name in enumerate(FALSE_NAMES + HONEST_NAMES):
        rename(admin, name)
        check_whom_to_pay(admin, tab, house, number)
        if name in HONEST_NAMES:
            check_house(admin, tab, house, name)
