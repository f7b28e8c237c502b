#!/usr/bin/env python3
"""Kills the built program, $PROGRAM, in the middle of reordering passes and of their recovery."""
import os
import random
import subprocess
import time

PAIRS = 13
COMMAND = [os.environ["PROGRAM"], "store", "--cache-pages", "256"]


def models(*arguments):
    return subprocess.run(COMMAND + list(arguments), check=True, stdout=subprocess.PIPE, text=True).stdout


def answers():
    return models("count"), models("count", "--at", "matched"), models("choices"), models("references")


models("init", *[f"{side}{i}" for side in "ab" for i in range(PAIRS)])
models("rule", *[f"a{i} iff b{i}" for i in range(PAIRS)])
models("save", "matched")
models("rule", "a0 and not b5")
expected = answers()
assert expected[:2] == (f"{2 ** (PAIRS - 2)}\n", f"{2 ** PAIRS}\n")

delays = random.Random(1)
for _ in range(40):
    with subprocess.Popen(COMMAND + ["reorder"], stdout=subprocess.DEVNULL) as process:
        while process.poll() is None and not os.path.exists("store/log"):
            time.sleep(0.001)
        time.sleep(delays.uniform(0, 0.04))
        process.kill()
    models("check")
    assert answers() == expected

models("reorder")
models("check")
assert answers() == expected
assert os.listdir("store") == ["pages"], os.listdir("store")
