#!/usr/bin/env python3
"""Puts ten years of rent through the built server, and then races requests on its
real cores, which the simulated scenes can't do."""
import http.client
import json
import os
import subprocess
import tempfile
import time
from concurrent.futures import ThreadPoolExecutor

HOUSES = 40
MONTHS = 120
THREADS = 8
LOGIN = {"email": "admin@example.com", "password": "a-long-password"}


class Client:
    def __init__(self, cookie=""):
        self.cookie = cookie
        self.connection = http.client.HTTPConnection("127.0.0.1", int(os.environ["PORT"]), 60)

    def post(self, name, **arguments):
        headers = {"content-type": "application/json", "cookie": self.cookie}
        self.connection.request("POST", f"/_calls/{name}", json.dumps(arguments), headers)
        reply = self.connection.getresponse()
        return reply, json.loads(reply.read())

    def call(self, name, **arguments):
        reply, result = self.post(name, **arguments)
        assert reply.status == 200, (name, result)
        return result


def sign_in():
    """Waits for the server to start, and returns the admin's cookie."""
    for _ in range(300):
        try:
            reply, _ = Client().post("account/sign_in", **LOGIN)
            return "; ".join(line.split(";")[0] for line in reply.headers.get_all("set-cookie"))
        except ConnectionRefusedError:
            time.sleep(0.1)
    raise TimeoutError("the server didn't start")


def add_old_house(cookie, owner_id, number):
    """Each month leaves $10 in hand, so after the reserve there's $700 to draw."""
    client = Client(cookie)
    terms = {"address": f"{number} Elm Street", "monthly_rent": 2000, "reserve": 500, "fee_rate": 0}
    house = client.call("houses/add", owner_id=owner_id, terms=terms)
    first_year = int(client.call("houses/one", id=house)["today"][:4]) - MONTHS // 12
    for i in range(MONTHS):
        month = f"{first_year + i // 12}-{i % 12 + 1:02}"
        rent = {"amount": 2000, "date": f"{month}-01"}
        client.call("receipts/record_rent", id=house, changes_seen=i, month=month, payment=rent)

    client.call("payouts/request", id=house, amount=1990 * MONTHS)
    client.call("payouts/send", id=house, number=0, note="")
    return house


def check_office(pool):
    cookie = sign_in()
    owner_id = Client(cookie).call("people/list")[0]["id"]
    houses = list(pool.map(lambda number: add_old_house(cookie, owner_id, number), range(HOUSES)))

    def request_300(house):
        return Client(cookie).post("payouts/request", id=house, amount=300, is_another=True)[1]

    for house in houses:
        refusals = [result["message"] for result in pool.map(request_300, [house] * THREADS) if result]
        assert refusals == ["That's more than the $100.00 that you can draw now."] * (THREADS - 2)

    started = time.monotonic()
    overview = Client(cookie).call("overview/list")
    print(f"The first screen's query took {time.monotonic() - started:.3f} s for {HOUSES} houses.")
    assert [it["house"]["totals"]["requested"] for it in overview] == [600] * HOUSES
    assert [[due["amount"] for due in it["to_transfer"]] for it in overview] == [[1990 * MONTHS]] * HOUSES

    def mark_transferred(house):
        Client(cookie).call("payouts/mark_transferred", id=house, number=0)

    list(pool.map(mark_transferred, sorted(houses * 2)))
    assert not any(it["to_transfer"] for it in Client(cookie).call("overview/list"))


with tempfile.TemporaryDirectory() as folder, ThreadPoolExecutor(THREADS) as threads:
    settings = {"ADMIN_EMAIL": LOGIN["email"], "ADMIN_PASSWORD": LOGIN["password"]}
    server = subprocess.Popen(
        [os.environ["PROGRAM"]], cwd=folder, env=os.environ | settings, stderr=subprocess.DEVNULL
    )
    try:
        check_office(threads)
    finally:
        server.terminate()
        server.wait()
