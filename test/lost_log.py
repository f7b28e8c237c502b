#!/usr/bin/env python3
"""Kills the built program, $PROGRAM, as soon as its first page changes, and takes its log away.

A kill counts only if it lands before the other pages have all been copied.
"""
import os
import shutil
import subprocess
from pathlib import Path

PROGRAM = os.environ["PROGRAM"]
EXAMPLES = Path(__file__).parent.parent / "examples"
PAGE_SIZE = 4096
MAX_TRIES = 400


def models(store, *arguments):
    done = subprocess.run([PROGRAM, store, *arguments], capture_output=True, text=True)
    return done.returncode, done.stdout


def later_pages(store):
    """The first page is left out, since each run stamps it differently."""
    return Path(store, "pages").read_bytes()[PAGE_SIZE:]


def copy_start(store):
    shutil.rmtree(store, ignore_errors=True)
    shutil.copytree("start", store)


def kill_in_checkpoint(arguments):
    copy_start("store")
    with open("store/pages", "rb") as pages:
        first_page = pages.read(PAGE_SIZE)
        with subprocess.Popen([PROGRAM, "store", *arguments]) as process:
            while process.poll() is None and os.pread(pages.fileno(), PAGE_SIZE, 0) == first_page:
                pass
            process.kill()


def lose_log(arguments, count):
    copy_start("finished")
    assert models("finished", *arguments) == (0, "")
    for _ in range(MAX_TRIES):
        kill_in_checkpoint(arguments)
        assert models("store", "count") == (0, count)
        if not os.path.exists("store/log") or later_pages("store") == later_pages("finished"):
            continue

        os.rename("store/log", "log")
        assert models("store", "count") == models("store", "init") == (4, "")
        os.rename("log", "store/log")
        assert models("store", "save", "fall") == (0, "")
        assert models("store", "count") == (0, count) and models("store", "check")[0] == 0
        return
    raise AssertionError(f"{arguments[0]} was never killed in its checkpoint")


assert models("start", "init", *(EXAMPLES / "scooter.options").read_text().split()) == (0, "")
assert models("start", "load", EXAMPLES / "scooter.rules") == (0, "")
assert models("start", "save", "spring") == (0, "")
lose_log(["rule", "bell excludes heated_grips"], "14250240\n")
lose_log(["swap", "motor_750w"], "20229120\n")
