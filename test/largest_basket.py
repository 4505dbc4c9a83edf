#!/usr/bin/env python3
"""Plans and saves the largest basket that the limits allow, on the built server.

That's 14 dinners for 12, each with 30 ingredients of 5 kg a head, which come in 6 pack sizes.
"""
import time

from served import call, confirm_sheet, signed_in_server

NEED = 14 * 12 * 5000

# The 1 kg pack is the best value, and goes into the need exactly.
PACKS = [(1, 0.02), (7, 0.11), (333, 3.5), (1000, 9), (9973, 95), (25000, 240)]
COST = NEED // 1000 * 9


def fill_basket():
    packs = [{"size": size, "price": price} for size, price in PACKS]
    ids = [
        call("ingredients/add", ingredient={"label": {"name": f"flour {n}"}, "packs": packs})
        for n in range(30)
    ]
    uses = [{"ingredient_id": id, "amount": "5000"} for id in ids]
    for n in range(14):
        recipe = {"title": f"Feast {n}", "serves": 1, "uses": uses, "method": "x" * 5000}
        call("basket/choose", recipe_id=call("recipes/add", recipe=recipe), servings=12)


def check_basket():
    started = time.monotonic()
    shown = call("basket/current")["list"]
    print(f"planned in {time.monotonic() - started:.2f} s")
    assert [line["need"] for line in shown["lines"]] == [NEED] * 30
    assert shown["total"] == 30 * COST, shown["total"]
    list_id = call("saved_lists/save", seen=shown)
    saved = call("saved_lists/one", id=list_id)
    assert saved["list"] == shown
    kept = [[(pack["size"], pack["price"]) for pack in packs] for packs in saved["packs"].values()]
    assert kept == [PACKS] * 30
    return list_id


def check_sheet(list_id):
    call("saved_lists/cook_again", id=list_id)
    rows = call("sheet/rows")
    assert [row["recent_need"] for row in rows] == [NEED] * 30
    started = time.monotonic()
    confirm_sheet(rows, NEED - 1000)
    print(f"confirmed in {time.monotonic() - started:.2f} s")
    assert call("basket/current")["list"]["total"] == 30 * 9


with signed_in_server():
    fill_basket()
    check_sheet(check_basket())
