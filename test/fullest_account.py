#!/usr/bin/env python3
"""Fills one account to every limit on size, on the built server, and runs every query.

That's 500 saved lists of 14 dinners, with 420 different ingredients and the longest texts.
"""
from served import call, confirm_sheet, exports, named, signed_in_server

LISTS = 500
WIDE = "🍝"  # Limits count characters, and this one takes four bytes.


def add_recipe(number):
    packs = [{"size": size, "price": 999.99} for size in range(6, 12)]
    labels = [{"name": f"{number} {n} ".ljust(60, WIDE), "singular": WIDE * 60} for n in range(30)]
    ids = [call("ingredients/add", ingredient={"label": label, "packs": packs}) for label in labels]
    recipe = {
        "title": WIDE * 80,
        "summary": WIDE * 200,
        "uses": [{"ingredient_id": id, "amount": "1"} for id in ids],
        "method": WIDE * 5000,
    }
    return call("recipes/add", recipe=recipe)


def fill_account():
    """Returns the arguments for each query that takes some."""
    for number in range(14):
        recipe_id = add_recipe(number)
        call("basket/choose", recipe_id=recipe_id, servings=12)
    shown = call("basket/current")["list"]
    for _ in range(LISTS):
        list_id = call("saved_lists/save", seen=shown)
        call("saved_lists/cook_again", id=list_id)
    return {
        "ingredients/one": {"id": shown["lines"][0]["ingredient_id"]},
        "menu/recipe": {"id": recipe_id},
        "recipes/one": {"id": recipe_id},
        "saved_lists/one": {"id": list_id},
    }


with signed_in_server():
    arguments = fill_account()
    replies = {query: call(query, **arguments.get(query, {})) for query in sorted(exports("query"))}
    assert len(replies["saved_lists/all"]) == LISTS
    assert [len(packs) for packs in replies["saved_lists/one"]["packs"].values()] == [6] * 420

    # They're all recent, and each needs 3 of everything.
    asking = replies["answers/asking"]
    assert asking["recent_need"] == LISTS * 3, asking["recent_need"]
    line = asking["basket"]["to_ask"][0]
    call("answers/give", seen=named(line) | {"amount": 3, "recent_need": LISTS * 3}, reply="no")
    call("answers/forget", ingredient_id=line["ingredient_id"])

    # Each list leaves 3 of everything over, and she confirms it all at once.
    rows = replies["sheet/rows"]
    assert [(row["recent_need"], row["best_guess"]) for row in rows] == [(LISTS * 3,) * 2] * 420
    assert len(replies["remembered/all"]) == 420
    confirm_sheet(rows, LISTS * 3)
    assert call("basket/current")["list"]["total"] == 0
    call("remembered/enter", seen=named(line), amount=1_000_000)

    tick = {"ingredient_id": line["ingredient_id"], "is_ticked": True}
    assert call("saved_lists/set_ticked", **tick, **arguments["saved_lists/one"]) == 1

    # She can make room for another.
    call("saved_lists/delete", id=replies["saved_lists/all"][0]["id"], was_unused=True)
    amounts = sorted(it["spare"]["amount"] for it in call("remembered/all"))
    assert amounts == [(LISTS - 1) * 3] * 419 + [1_000_000]

    # That's less than she had confirmed of those 419.
    basket = call("basket/current")
    assert len(basket["to_ask"]) == 419
    call("saved_lists/save", seen=basket["list"])
