#!/usr/bin/env python3
"""Kills the built program, $PROGRAM, as soon as its first page changes, and takes its log away.

A kill counts only if it lands before the other pages have all been copied.
"""
import os
import shutil
from pathlib import Path

from program import PAGE_SIZE, attempt, start

EXAMPLES = Path(__file__).parent.parent / "examples"
MAX_TRIES = 400


def later_pages(store):
    """The first page is left out, since each run stamps it differently."""
    return Path(store, "pages").read_bytes()[PAGE_SIZE:]


def copy_start(store):
    shutil.rmtree(store, ignore_errors=True)
    shutil.copytree("start", store)


def kill_in_checkpoint(arguments):
    copy_start("store")
    with open("store/pages", "rb") as pages:
        first_page = pages.read(PAGE_SIZE)
        with start("store", *arguments) as process:
            while process.poll() is None and os.pread(pages.fileno(), PAGE_SIZE, 0) == first_page:
                pass
            process.kill()


def lose_log(arguments, count):
    copy_start("finished")
    assert attempt("finished", *arguments) == (0, "")
    for _ in range(MAX_TRIES):
        kill_in_checkpoint(arguments)
        assert attempt("store", "count") == (0, count)
        if not os.path.exists("store/log") or later_pages("store") == later_pages("finished"):
            continue

        os.rename("store/log", "log")
        assert attempt("store", "count") == attempt("store", "init") == (4, "")
        os.rename("log", "store/log")
        assert attempt("store", "save", "fall") == (0, "")
        assert attempt("store", "count") == (0, count) and attempt("store", "check")[0] == 0
        return
    raise AssertionError(f"{arguments[0]} was never killed in its checkpoint")


assert attempt("start", "init", *(EXAMPLES / "scooter.options").read_text().split()) == (0, "")
assert attempt("start", "load", EXAMPLES / "scooter.rules") == (0, "")
assert attempt("start", "save", "spring") == (0, "")
lose_log(["rule", "bell excludes heated_grips"], "14250240\n")
lose_log(["swap", "motor_750w"], "20229120\n")
