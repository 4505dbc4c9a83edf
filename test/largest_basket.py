#!/usr/bin/env python3
"""Plans and saves the largest basket that the limits allow, on the built server.

That's 14 dinners for 12, each with 30 ingredients of 5 kg a head, which come in 6 pack sizes.
"""
import http.cookiejar
import json
import os
import subprocess
import time
import urllib.error
import urllib.request
import uuid

URL = os.environ["URL"]
ADMIN = {"email": "admin@example.com", "password": "a-long-test-password"}
NEED = 14 * 12 * 5000

# The 1 kg pack is the best value, and goes into the need exactly.
PACKS = [(1, 0.02), (7, 0.11), (333, 3.5), (1000, 9), (9973, 95), (25000, 240)]
COST = NEED // 1000 * 9

browser = urllib.request.build_opener(
    urllib.request.ProxyHandler({}), urllib.request.HTTPCookieProcessor(http.cookiejar.CookieJar())
)


def call(export, **arguments):
    headers = {"Content-Type": "application/json", "Idempotency-Key": str(uuid.uuid4()), "Origin": URL}
    request = urllib.request.Request(f"{URL}/_calls/{export}", json.dumps(arguments).encode(), headers)
    try:
        return json.loads(browser.open(request, timeout=30).read() or "null")
    except urllib.error.HTTPError as refusal:
        raise SystemExit(f"{export} got {refusal.code}: {refusal.read().decode()}")


def wait_for_server():
    for _ in range(200):
        try:
            return browser.open(f"{URL}/healthz", timeout=5)
        except OSError:
            time.sleep(0.1)
    raise SystemExit("the server didn't start")


def fill_basket():
    packs = [{"size": size, "price": price} for size, price in PACKS]
    ids = [
        call("ingredients/add", ingredient={"label": {"name": f"flour {n}"}, "packs": packs})
        for n in range(30)
    ]
    uses = [{"ingredient_id": id, "amount": "5000"} for id in ids]
    for n in range(14):
        recipe = {"title": f"Feast {n}", "serves": 1, "uses": uses, "method": "x" * 5000}
        call("basket/choose", recipe_id=call("recipes/add", recipe=recipe), servings=12)


def check_basket():
    started = time.monotonic()
    shown = call("basket/current")["list"]
    print(f"planned in {time.monotonic() - started:.2f} s")
    assert [line["need"] for line in shown["lines"]] == [NEED] * 30
    assert shown["total"] == 30 * COST, shown["total"]
    assert call("saved_lists/one", id=call("saved_lists/save", seen=shown))["list"] == shown


settings = {"ADMIN_EMAIL": ADMIN["email"], "ADMIN_PASSWORD": ADMIN["password"]}
server = subprocess.Popen([os.environ["PROGRAM"]], env=os.environ | settings)
try:
    wait_for_server()
    call("account/sign_in", **ADMIN)
    fill_basket()
    check_basket()
finally:
    server.terminate()
    server.wait()
