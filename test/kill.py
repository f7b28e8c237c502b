#!/usr/bin/env python3
"""Kills the built program, $PROGRAM, in the middle of passes, other changes and their recovery.

A kill counts only if the program was still running, and left a log behind.
"""
import os
import random
import shutil
import signal
import subprocess
import time
from functools import partial

import program

PAIRS = 13
MAX_TRIES = 400
STORE = ["store", "--cache-pages", "256"]
models = partial(program.models, *STORE)
delays = random.Random(1)


def answers():
    return models("count"), models("count", "--at", "matched"), models("choices"), models("references")


def state():
    commands = ["check", "order", "count", "references", "auto", "choices --at matched"]
    return [models(*command.split()) for command in commands]


def reset():
    shutil.rmtree("store")
    shutil.copytree("start", "store")


def timed(*arguments):
    started = time.monotonic()
    models(*arguments)
    return time.monotonic() - started


def kill(arguments, longest_delay):
    """Kills a command some time after its log appears, and returns whether that counts."""
    with program.start(*STORE, *arguments, stdout=subprocess.DEVNULL) as process:
        while process.poll() is None and not os.path.exists("store/log"):
            time.sleep(0.0001)
        time.sleep(delays.uniform(0, longest_delay))
        process.kill()
    assert process.returncode in (0, -signal.SIGKILL), (arguments[0], process.returncode)
    return process.returncode != 0 and os.path.exists("store/log")


def kill_passes():
    """Each run first recovers from the kill before it."""
    expected, orders, kills = answers(), set(), 0
    assert expected[:2] == (f"{2 ** (PAIRS - 2)}\n", f"{2 ** PAIRS}\n")
    duration = timed("reorder")
    reset()
    for _ in range(MAX_TRIES):
        was_killed = kill(["reorder"], duration / delays.choice([2, 8, 32]))
        models("check")
        assert answers() == expected
        if was_killed:
            kills += 1
            orders.add(models("order"))
        else:
            reset()
        if kills >= 40 and len(orders) >= 10:
            break
    else:
        raise AssertionError(f"only {kills} passes were killed, in {len(orders)} orders")

    models("reorder")
    models("check")
    assert answers() == expected
    assert os.listdir("store") == ["pages"], os.listdir("store")


def kill_change(*arguments):
    reset()
    before = state()
    duration = timed(*arguments)
    after, kills = state(), 0
    assert after != before
    for _ in range(MAX_TRIES):
        reset()
        kills += kill(list(arguments), duration)
        found = state()
        assert found in (before, after), arguments[0]
        if found == before:
            models(*arguments)
            assert state() == after, arguments[0]
        if kills == 8:
            return
    raise AssertionError(f"{arguments[0]} was killed only {kills} times")


models("init", *[f"{side}{i}" for side in "ab" for i in range(PAIRS)])
models("auto", "off")
models("rule", *[f"a{i} iff b{i}" for i in range(PAIRS)])
models("save", "matched")
models("rule", "a0 and not b5")
models("save", "narrow")
models("restore", "matched")
models("rule", "a1 and not b12")
shutil.copytree("store", "start")

kill_passes()
kill_change("rule", "a2 or b11")
kill_change("swap", f"a{PAIRS - 1}")
kill_change("restore", "matched")
kill_change("drop", "narrow")
kill_change("save", "n" * 100_000)
kill_change("declare", *[f"extra_option_{i}" for i in range(5000)])
kill_change("rename", "a0", "n" * 100_000)
kill_change("auto", "1")

# From here on a rule starts a pass, and `auto` shows the mark.
reset()
models("auto", "1")
shutil.copy("store/pages", "start/pages")
kill_change("rule", "a2 or b11", "a3 or b10")
