#!/usr/bin/env python3
"""Opens data that the last build without fees saved. Its one house is the admin's, and has $2,000
of rent, a reserve of $500 and a sent payout of $900."""
import pathlib
import shutil
import tempfile

from built_server import Client, running_in, sign_in


def the_house(client):
    [listed] = client.call("overview/list")
    return listed["house"]


def check_can_draw_600(client):
    _, refusal = client.post("payouts/request", id=the_house(client)["id"], amount=600.01)
    assert refusal["message"] == "That's more than the $600.00 that you can draw now.", refusal


with tempfile.TemporaryDirectory() as folder:
    shutil.unpack_archive(pathlib.Path(__file__).with_suffix(".tar.xz"), folder)
    with running_in(folder):
        admin = Client(sign_in())
        house, terms = the_house(admin)["id"], the_house(admin)["terms"]
        assert terms["fee_rate"] == 0 and admin.call("costs/list", id=house) == []
        check_can_draw_600(admin)
        admin.call("houses/change", id=house, change={"was": terms, "now": terms | {"fee_rate": 8}})

    with running_in(folder):
        admin = Client(sign_in())
        assert the_house(admin)["terms"]["fee_rate"] == 8
        assert [receipt["fee"] for receipt in admin.call("receipts/list", id=house)] == [0]
        check_can_draw_600(admin)
        admin.call("payouts/request", id=house, amount=600)
