#!/usr/bin/env python3
"""Runs $PROGRAM on many recipes that one shared meaning releases, corrects it, and teaches an
exception to it.

The optional argument is the number of recipes."""
import glob

from harness import FOODS, RECIPES, run, start_worker, stop, take_notices, wait_for, write_site


def recipe(id):
    """The even recipes have ten lines of 大2, each of another food, and the odd ones have none."""
    amount = "大さじ2" if id % 2 else "大2"
    return [(FOODS[(id + at) % len(FOODS)], amount) for at in range(10)]


def expect_notices(ids, revision, total):
    """Empties the outbox, which has to get just these notices. A total of None is a withdrawal."""
    found = []

    def collect():
        found.extend(take_notices())
        return len(found) >= len(ids)

    wait_for(collect)
    assert found == [(str(id), revision, total) for id in ids]


write_site(map(recipe, range(RECIPES)))
even, odd = range(0, RECIPES, 2), range(1, RECIPES, 2)
worker = start_worker("--per-editor", "1")
try:
    expect_notices(odd, 1, 300)
    run("on", "aki")
    wait_for(lambda: run("questions", "aki"))
    run("answer", "aki", "1", "--means", "大さじ1", "--for-all")
    expect_notices(even, 1, 300)
    assert run("waiting") == "" and run("questions", "aki") == ""

    run("correct", "aki", "1", "--means", "小さじ1", "--for-all")
    expect_notices(even, 2, 100)
    run("correct", "aki", "1", "--means", "小さじ1")
    expect_notices(even, 3, None)
    assert len(run("waiting").splitlines()) == len(even)

    run("correct", "aki", "1", "--means", "大さじ1", "--for-all")
    expect_notices(even, 4, 300)
    run("teach", "ben", FOODS[9], "大1", "--grams", "220")
    expect_notices([id for id in even if id % len(FOODS) <= 9], 5, 710)

    stop(worker)
    assert not glob.glob("site/outbox/*.jsonl")
finally:
    worker.kill()
