#!/usr/bin/env python3
"""Fails if an export is missing from the proof in src/privacy.stet, which can't notice that itself."""
from served import SOURCE, exports

# These go through Stet's accounts, and are only tested, by the scenes in src/access.tests.
ONLY_TESTED = {
    "account/change_password", "account/join", "account/sign_in",
    "people/invite", "people/list", "people/set_disabled", "people/set_role", "people/withdraw",
    "reset/send_link", "reset/set_password",
}

proof = (SOURCE / "privacy.stet").read_text()
found = exports("query") | exports("mutation")
unproved = {export for export in found if f"db => {export.replace('/', '.')}(" not in proof}
assert unproved == ONLY_TESTED, sorted(unproved ^ ONLY_TESTED)
