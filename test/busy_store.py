#!/usr/bin/env python3
"""Runs a large store's year through the built server, amends its first line, kills it, and checks and searches what it starts with.

Pass a number of years to try a longer book by hand.
"""
import http.client
import json
import os
import random
import socket
import subprocess
import sys
import tempfile
import time
import uuid
from contextlib import contextmanager
from decimal import Decimal

GROWERS = 200
MONTHS = 12 * int(sys.argv[1] if len(sys.argv) > 1 else 1)
PASSWORD = "a-long-password"
PORT = int(os.environ["PORT"])


@contextmanager
def server(folder):
    settings = {"DATA": folder, "CHAIR_LOGIN": "chair", "CHAIR_PASSWORD": PASSWORD}
    process = subprocess.Popen([os.environ["PROGRAM"]], env=os.environ | settings, stderr=subprocess.DEVNULL)
    try:
        wait_for_server()
        yield
    finally:
        process.kill()
        process.wait()


def wait_for_server():
    for _ in range(600):
        with socket.socket() as probe:
            if probe.connect_ex(("127.0.0.1", PORT)) == 0:
                return
        time.sleep(0.1)
    sys.exit("the server didn't start")


class Client:
    def __init__(self, login=None):
        self.cookie = ""
        if login:
            self.call("account/sign_in", login=login, password=PASSWORD)

    def call(self, export, **arguments):
        connection = http.client.HTTPConnection("127.0.0.1", PORT, timeout=30)
        headers = {
            "Content-Type": "application/json",
            "Cookie": self.cookie,
            "Idempotency-Key": str(uuid.uuid4()),
            "Origin": f"http://127.0.0.1:{PORT}",
        }
        connection.request("POST", f"/_calls/{export}", json.dumps(arguments, default=float), headers)
        reply = connection.getresponse()
        body = reply.read()
        assert reply.status == 200, (export, reply.status, body)
        self.cookie = (reply.getheader("Set-Cookie") or self.cookie).split(";")[0]
        return json.loads(body, parse_float=Decimal)


def add_people():
    chair = Client("chair")
    for number in range(GROWERS - 1):
        chair.call("people/add", name=f"Grower {number}", login=f"grower{number}", role="grower")
    for login, role in [("keeper", "storekeeper"), ("witness", "grower")]:
        code = chair.call("people/add", name=login, login=login, role=role)
        Client().call("account/use_code", code=code, password=PASSWORD)


def run_month(keeper, witness, chance):
    """Returns what the pile weighs at the end."""
    for grower in keeper.call("pile/now")["holdings"]:
        keeper.call("desk/deliver", grower_id=grower["id"], weight=Decimal(chance.randint(1, 9000)) / 100)
        if grower["weight"] > 200:
            keeper.call("desk/sell", grower_id=grower["id"], weight=grower["weight"], buyer="Zanea", price=800)
    keeper.call("scale/start")
    tally = keeper.call("scale/tally")
    found = round(tally["in_book"] * Decimal("0.97"), 2)
    keeper.call("scale/add_load", weighing_id=tally["id"], weight=found)
    number = keeper.call("scale/finish", seen=keeper.call("scale/tally"))
    witness.call("witnessing/witness", number=number)
    return found


def amend_first_line(keeper, witness):
    """Gives it a far greater weight, which reworks every reweighing. Returns the new weights."""
    first = keeper.call("pile/now")["holdings"][0]["id"]
    request = {"entry": [{"line": 1}, {"grower_id": first, "weight": 500}]}
    began = time.monotonic()
    shown = keeper.call("proposing/preview", request=request)
    number = keeper.call("proposing/propose", request=request, reason="A slip", seen=shown["bookmark"])
    witness.call("amending/witness", number=number)
    print(f"an amendment took {time.monotonic() - began:.3f} s")
    return {account["grower_id"]: account["after"] for account in shown["effect"]["affected"]}


def search_by_buyer(keeper, holdings):
    query = {"search": "zanea", "filter": "", "sort": "", "page": 1, "page_size": 25}
    began = time.monotonic()
    page, in_all = keeper.call("browsing/find", query=query), keeper.call("browsing/sum", query=query)["in_all"]
    print(f"finding and adding up {page['total']} sales took {time.monotonic() - began:.3f} s")
    statements = [keeper.call("statements/of", grower_id=holding["id"]) for holding in holdings]
    assert in_all["count"] == page["total"] > 0
    assert in_all["weight"] == sum(statement["totals"]["sold"] for statement in statements)
    assert in_all["proceeds"] == sum(statement["proceeds"] for statement in statements)


with tempfile.TemporaryDirectory() as temporary:
    data = os.path.join(temporary, "data")
    with server(data):
        add_people()
        keeper, witness, chance = Client("keeper"), Client("witness"), random.Random(1)
        for _ in range(MONTHS):
            on_the_scale = run_month(keeper, witness, chance)
        amended = amend_first_line(keeper, witness)

    with server(data):
        grower = Client("witness")
        pile = grower.call("pile/now")
        assert sum(holding["weight"] for holding in pile["holdings"]) == pile["total"] == on_the_scale
        assert amended and all(amended.get(it["id"], it["weight"]) == it["weight"] for it in pile["holdings"])
        effects = grower.call("statements/own")["effects"]
        assert len(effects) == MONTHS and effects[-1]["revised"]
        search_by_buyer(Client("keeper"), pile["holdings"])
        for export in ["pile/past", "statements/own", "reports/list", "amendment_reports/list"]:
            began = time.monotonic()
            grower.call(export)
            print(f"{export} took {time.monotonic() - began:.3f} s")
