#!/usr/bin/env python3
"""Opens data that the last build without deposits saved. Its one house is the admin's, and has
$2,000 of rent at 8%, a reserve of $500, a roof approved at $1,000 and a gate billed at $120."""
import pathlib
import shutil
import tempfile

from built_server import Client, running_in, sign_in

# This is what that build showed.
TOTALS = {"rent": 2000, "top_ups": 0, "fees": 160, "costs": 0, "bills": 120}
TOTALS |= {"sent": 0, "requested": 0, "reserve": 500, "quotes": 1000}
LINES = [
    ("2026-12-01", "fee", "On $2,000.00 of rent", -160),
    ("2026-12-01", "rent", "", 2000),
    ("2026-12-10", "bill", "Gate (Ace Repairs)", -120),
]


def check_house(client, totals, lines):
    [listed] = client.call("overview/list")
    house = listed["house"]
    assert house["totals"] == totals, house
    movements = client.call("movements/list", id=house["id"])
    assert sorted((it["date"], it["kind"], it["detail"], it["amount"]) for it in movements) == lines
    return house


with tempfile.TemporaryDirectory() as folder:
    shutil.unpack_archive(pathlib.Path(__file__).with_suffix(".tar.xz"), folder)
    with running_in(folder):
        admin = Client(sign_in())
        house = check_house(admin, TOTALS, LINES)
        paid = {"amount": 400, "date": house["today"]}
        admin.call("repairs/record_deposit", id=house["id"], number=0, steps_seen=2, deposit=paid, note="")

    with running_in(folder):
        line = (paid["date"], "deposit", "Roof (Ace Repairs)", -400)
        check_house(Client(sign_in()), TOTALS | {"bills": 520, "quotes": 600}, LINES + [line])
