#!/usr/bin/env python3
"""Fills one account to every limit on size, on the built server, and reads it back.

That's 500 saved lists of 14 dinners, with 420 different ingredients and the longest texts.
"""
from served import call, signed_in_server

LISTS = 500
WIDE = "🍝"  # Limits count characters, and this one takes four bytes.


def add_recipe(number):
    packs = [{"size": size, "price": 999.99} for size in range(1, 7)]
    labels = [{"name": f"{number} {n} ".ljust(60, WIDE), "singular": WIDE * 60} for n in range(30)]
    ids = [call("ingredients/add", ingredient={"label": label, "packs": packs}) for label in labels]
    recipe = {
        "title": WIDE * 80,
        "summary": WIDE * 200,
        "uses": [{"ingredient_id": id, "amount": "1"} for id in ids],
        "method": WIDE * 5000,
    }
    return call("recipes/add", recipe=recipe)


def fill_account():
    for number in range(14):
        call("basket/choose", recipe_id=add_recipe(number), servings=12)
    shown = call("basket/current")["list"]
    for _ in range(LISTS):
        call("saved_lists/cook_again", id=call("saved_lists/save", seen=shown))


with signed_in_server():
    fill_account()
    assert len(call("saved_lists/all")) == LISTS
