#!/usr/bin/env python3
"""Fails if src/secrecy.stet leaves out an export. The compiler alone would let a new one test a
guess at someone's amounts with ==, or close a copy of the data and show the result."""
import re
from pathlib import Path

EXEMPT = {
    # These have nothing to do with budgets or divisions.
    "account": {"me", "rename", "join", "sign_in", "change_password"},
    "people": {"list", "invite", "let_in", "turn_away", "withdraw", "set_role", "set_disabled"},
    "reset": {"send_link", "set_password"},
    # Its logic is proved as turnout.voters.
    "turnout": {"list"},
}

source = Path(__file__).resolve().parent.parent / "src"
proofs = (source / "secrecy.stet").read_text()
exports = [
    f"{file.stem}.{name}"
    for file in source.rglob("*.stet")
    for name in re.findall(r"^export (?:query|mutation) (\w+)", file.read_text(), re.MULTILINE)
    if name not in EXEMPT.get(file.stem, ())
]
unproved = sorted(export for export in exports if f"reply(() => {export}(" not in proofs)

assert exports, "no export was found"
assert not unproved, f"src/secrecy.stet has no proof for {', '.join(unproved)}"
