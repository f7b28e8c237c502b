#!/usr/bin/env python3
"""Gives the built program, $PROGRAM, copies of a large store that changed partway through them."""
import os
import subprocess
from pathlib import Path

PAIRS = 16
QUESTIONS = [["count"], ["choices", "--with", "a3"], ["count", "--at", "matched"], ["order"]]


def models(store, *arguments):
    done = subprocess.run([os.environ["PROGRAM"], store, *arguments], capture_output=True, text=True)
    return done.returncode, done.stdout


def change(store, *arguments):
    assert models(store, *arguments) == (0, "")
    return Path(store, "pages").read_bytes()


def outcomes(store, pages):
    """What each question gives, both before a rule and, if that's added, after it."""
    os.makedirs(store, exist_ok=True)
    Path(store, "pages").write_bytes(pages)
    found = [models(store, *question) for question in QUESTIONS + [["rule", "a0 or a1"]]]
    if found[-1] == (0, ""):
        found += [models(store, *question) for question in QUESTIONS]
    return found


change("store", "init", *[f"{side}{i}" for side in "ab" for i in range(PAIRS)])
change("store", "auto", "off")
change("store", "rule", *[f"a{i} iff b{i}" for i in range(PAIRS)])
before = change("store", "save", "matched")
change("store", "drop", "matched")
change("store", "rule", "a2 excludes b9")
after = change("store", "swap", f"a{PAIRS - 1}")

expected = outcomes("whole", before)
for cut in range(3 * 4096, len(before), len(before) // 30):
    mixed = before[:cut] + after[cut:]
    for found, right in zip(outcomes("copy", mixed), expected):
        assert found in (right, (4, "")), (cut, found)
    assert models("copy", "check")[0] == (0 if mixed.startswith(before) else 4), cut
