#!/usr/bin/env python3
"""Gives the built program, $PROGRAM, copies of a large store that changed partway through them."""
import os
from pathlib import Path

from program import PAGE_SIZE, attempt

PAIRS = 16
QUESTIONS = [["count"], ["choices", "--with", "a3"], ["count", "--at", "matched"], ["order"]]


def change(store, *arguments):
    assert attempt(store, *arguments) == (0, "")
    return Path(store, "pages").read_bytes()


def outcomes(store, pages):
    """What each question gives, both before a rule and, if that's added, after it."""
    os.makedirs(store, exist_ok=True)
    Path(store, "pages").write_bytes(pages)
    found = [attempt(store, *question) for question in QUESTIONS + [["rule", "a0 or a1"]]]
    if found[-1] == (0, ""):
        found += [attempt(store, *question) for question in QUESTIONS]
    return found


change("store", "init", *[f"{side}{i}" for side in "ab" for i in range(PAIRS)])
change("store", "auto", "off")
change("store", "rule", *[f"a{i} iff b{i}" for i in range(PAIRS)])
before = change("store", "save", "matched")
change("store", "drop", "matched")
change("store", "rule", "a2 excludes b9")
after = change("store", "swap", f"a{PAIRS - 1}")

expected = outcomes("whole", before)
for cut in range(3 * PAGE_SIZE, len(before), len(before) // 30):
    mixed = before[:cut] + after[cut:]
    for found, right in zip(outcomes("copy", mixed), expected):
        assert found in (right, (4, "")), (cut, found)
    assert attempt("copy", "check")[0] == (0 if mixed.startswith(before) else 4), cut
