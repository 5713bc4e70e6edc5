#!/usr/bin/env python3
"""Puts ten years of rent, costs and repairs through the built server, and then races requests on
its real cores, which the simulated scenes can't do."""
import tempfile
import time
from concurrent.futures import ThreadPoolExecutor

from built_server import Client, running_in, sign_in

HOUSES = 40
MONTHS = 120
THREADS = 8


def add_repair(client, house, number, date):
    """It costs $90, of which $40 is a deposit."""
    proposal = {"title": "Gutters", "contractor": "Ace Repairs", "quote": 80}
    client.call("repairs/propose", id=house, proposal=proposal)
    client.call("repairs/approve", id=house, seen=client.call("repairs/list", id=house)[number]["preview"])
    step = {"id": house, "number": number, "note": ""}
    client.call("repairs/record_deposit", **step, steps_seen=2, deposit={"amount": 40, "date": date})
    client.call("repairs/enter_bill", **step, steps_seen=3, bill={"amount": 90, "date": date})


def add_old_house(cookie, owner_id, number):
    """Each month leaves $10 in hand, so after the reserve there's $700 to draw."""
    client = Client(cookie)
    terms = {"address": f"{number} Elm Street", "monthly_rent": 2000, "reserve": 500, "fee_rate": 8}
    house = client.call("houses/add", owner_id=owner_id, terms=terms)
    first_year = int(client.call("houses/one", id=house)["today"][:4]) - MONTHS // 12
    for i in range(MONTHS):
        month = f"{first_year + i // 12}-{i % 12 + 1:02}"
        rent = {"amount": 2000, "date": f"{month}-01"}
        client.call("receipts/record_rent", id=house, changes_seen=i, month=month, payment=rent)
        water = {"kind": "utilities", "payee": "City Water", "amount": 40, "date": f"{month}-01"}
        client.call("costs/record", id=house, cost=water)
        if i % 3 == 0:
            add_repair(client, house, i // 3, f"{month}-01")

    client.call("payouts/request", id=house, amount=1760 * MONTHS)
    client.call("payouts/send", id=house, number=0, note="")
    return house


def check_office(pool):
    cookie = sign_in()
    owner_id = Client(cookie).call("people/list")[0]["id"]
    houses = list(pool.map(lambda number: add_old_house(cookie, owner_id, number), range(HOUSES)))

    def request_300(house):
        return Client(cookie).post("payouts/request", id=house, amount=300, is_another=True)[1]

    for house in houses:
        refusals = [result["message"] for result in pool.map(request_300, [house] * THREADS) if result]
        assert refusals == ["That's more than the $100.00 that you can draw now."] * (THREADS - 2)

    started = time.monotonic()
    overview = Client(cookie).call("overview/list")
    print(f"The first screen's query took {time.monotonic() - started:.3f} s for {HOUSES} houses.")
    assert [it["house"]["totals"]["requested"] for it in overview] == [600] * HOUSES
    assert [[due["amount"] for due in it["to_transfer"]] for it in overview] == [[1760 * MONTHS]] * HOUSES

    for house in houses:
        assert sum(it["amount"] for it in Client(cookie).call("movements/list", id=house)) == 10 * MONTHS

    last_year = int(overview[0]["house"]["today"][:4]) - 1
    fees = Client(cookie).call("fee_list/for_month", month=f"{last_year}-12")["houses"]
    assert [(it["rent"], it["fees"]) for it in fees] == [(2000, 160)] * HOUSES

    def mark_transferred(house):
        Client(cookie).call("payouts/mark_transferred", id=house, number=0)

    list(pool.map(mark_transferred, sorted(houses * 2)))
    assert not any(it["to_transfer"] for it in Client(cookie).call("overview/list"))


with tempfile.TemporaryDirectory() as folder, ThreadPoolExecutor(THREADS) as threads:
    with running_in(folder):
        check_office(threads)
