#!/usr/bin/env python3
"""Starts the built server on data that this release couldn't have saved.

earlier_data.tar.gz is the data folder of the release at 28230ba. Its admin loaded the sample, added
ingredients called TWIN and UNSEEN, gave the carbonara TWIN for its eggs, and invited cy@example.com.
"""
import os
import tarfile

import served
from served import call, signed_in_server

TWIN, UNSEEN = "eggs\u200b", "\u200b"


def change(called, **fields):
    listed = next(it for it in call("ingredients/list") if it["ingredient"]["label"]["name"] == called)
    was = listed["ingredient"]
    call("ingredients/update", id=listed["id"], change={"was": was, "now": was | fields})


def rename_eggs(called, name):
    change(called, label={"name": name, "singular": "egg", "unit": "items"})


def check_look_alikes():
    for card in call("menu/cards"):
        if card["title"] in ["Spinach and feta frittata", "Spaghetti carbonara"]:
            call("basket/choose", recipe_id=card["id"], servings=4)
    saved = call("saved_lists/one", id=call("saved_lists/save", seen=call("basket/current")["list"]))
    assert {"eggs", TWIN} <= {line["label"]["name"] for line in saved["list"]["lines"]}

    for name in ["butter", "eggs", TWIN, UNSEEN]:
        change(name, packs=[{"size": 250, "price": 1.11}])

    try:
        rename_eggs(TWIN, "eggs\u2060")
        raise AssertionError("it was given another look-alike name")
    except SystemExit as refusal:
        assert "There's already an ingredient called eggs." in str(refusal), refusal
    rename_eggs(TWIN, "duck eggs")
    rename_eggs("eggs", "Eggs")


def check_invitation_stays():
    first = next(it for it in call("people/list") if it["email"] == "admin@example.com")
    call("people/set_disabled", id=first["id"], is_disabled=True)
    assert [it["email"] for it in call("people/list") if it["is_invited"]] == ["cy@example.com"]


with tarfile.open(served.SOURCE.parent / "test" / "earlier_data.tar.gz") as archive:
    archive.extractall(os.environ.get("DATA", "data"))

# This adds a second admin, who can disable the first.
served.ADMIN["email"] = "ann@example.com"
with signed_in_server():
    check_look_alikes()
    check_invitation_stays()
