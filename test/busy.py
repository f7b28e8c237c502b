#!/usr/bin/env python3
"""Makes changes with the built program, $PROGRAM, while a reader has the store."""
import fcntl
import os
import subprocess
import time

import program


def start(*arguments):
    return program.start("store", *arguments, stdout=subprocess.PIPE)


def finish(process):
    printed = process.communicate(timeout=60)[0]
    assert process.returncode == 0
    return printed


def is_locked(path):
    try:
        with open(path) as file:
            fcntl.flock(file, fcntl.LOCK_SH | fcntl.LOCK_NB)
    except BlockingIOError:
        return True
    except FileNotFoundError:
        pass
    return False


def start_waiting(number, rule):
    process, deadline = start("rule", rule), time.monotonic() + 60
    while not is_locked(f"store/.waiting-change-{number}"):
        assert time.monotonic() < deadline
        time.sleep(0.01)
    return process


finish(start("init", "a", "b", "c"))
with open("store/pages") as slow_reader:
    fcntl.flock(slow_reader, fcntl.LOCK_SH)
    killed = start_waiting(1, "a")
    killed.kill()
    killed.wait()
    assert finish(start("count")) == "8\n"

    change = start_waiting(2, "b and c")
    later_reader = start("count")
    time.sleep(0.5)

assert finish(later_reader) == "2\n"
finish(change)
assert os.listdir("store") == ["pages"]
