#!/usr/bin/env python3
"""Compares the built program, $PROGRAM, with truth tables of a million combinations.

A table is an integer with a bit for each combination. Unlike those in the unit tests, these
diagrams have levels that span several pages.
"""
import random

from program import models

OPTIONS = [f"o{i}" for i in range(20)]
COMBINATIONS = 1 << len(OPTIONS)
EVERYTHING = (1 << COMBINATIONS) - 1
HAVING = {
    option: int(("1" * 2**i + "0" * 2**i) * (COMBINATIONS >> (i + 1)), 2)
    for i, option in enumerate(OPTIONS)
}
rng = random.Random(1)


def with_any_cache(store, *arguments):
    return models(store, "--cache-pages", rng.choice(["30", "100", "9999"]), *arguments)


def random_answers(count):
    return [(option, rng.random() < 0.5) for option in rng.sample(OPTIONS, count)]


def table_of(option, answer):
    return HAVING[option] if answer else EVERYTHING ^ HAVING[option]


def add_random_rule(store):
    table, terms = 0, []
    for option, answer in random_answers(4):
        table |= table_of(option, answer)
        terms.append(option if answer else f"not {option}")
    with_any_cache(store, "rule", " or ".join(terms))
    return table


def reorder(store):
    *swaps, summary = with_any_cache(store, "reorder", "--trace").replace(",", "").splitlines()
    before, _, after = summary.split()[:3]
    assert int(after) == min([int(before)] + [int(swap.split()[-2]) for swap in swaps])


def choice(table, option):
    having = table & HAVING[option]
    return "no" if not having else "yes" if having == table else "open"


def compare(store, reference, table):
    selection = ["--at", reference]
    for option, answer in random_answers(rng.randrange(10)):
        table &= table_of(option, answer)
        selection += ["--with" if answer else "--without", option]
    assert int(with_any_cache(store, "count", *selection)) == bin(table).count("1")
    if table:
        expected = [f"{option} {choice(table, option)}" for option in OPTIONS]
        assert with_any_cache(store, "choices", *selection).splitlines() == expected


for store, setting in zip("abcde", ["off", "off", "off", "on", "50"]):
    with_any_cache(store, "init", *OPTIONS)
    with_any_cache(store, "auto", setting)
    current, saved = EVERYTHING, {}
    for step in range(8):
        for _ in range(5):
            current &= add_random_rule(store)
        with_any_cache(store, "save", f"step{step}")
        saved[f"step{step}"] = current
        if step % 3 == 1:
            dropped = rng.choice(list(saved))
            with_any_cache(store, "drop", dropped)
            del saved[dropped]
            reorder(store)
        with_any_cache(store, "check")
        for reference, table in saved.items():
            compare(store, reference, table)
