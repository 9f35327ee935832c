#!/usr/bin/env python3
"""Runs $PROGRAM on many recipes that one shared meaning releases, corrects it, and teaches an
exception to it.

The optional argument is the number of recipes."""
import glob
import json
import os
import subprocess
import sys
import time

COMMAND = [os.environ["PROGRAM"], "site"]
RECIPES = int(sys.argv[1]) if len(sys.argv) > 1 else 20_000
FOODS = [f"食材{number}" for number in range(5_000)]


def run(*words):
    return subprocess.check_output(COMMAND + list(words), encoding="utf-8", timeout=120)


def wait_for(condition):
    deadline = time.monotonic() + 120
    while not condition():
        assert time.monotonic() < deadline, "gave up waiting for the worker"
        time.sleep(0.1)


def write_inputs():
    """The even recipes have ten lines of 大2, each of another food, and the odd ones have none."""
    os.makedirs("site/inbox")
    with open("site/dictionary.json", "w") as file:
        json.dump({"ingredients": [{"name": food, "grams": {"大さじ1": 15}} for food in FOODS]}, file)
    with open("site/inbox/all", "w", encoding="utf-8") as file:
        for id in range(RECIPES):
            amount = "大さじ2" if id % 2 else "大2"
            lines = [{"name": FOODS[(id + at) % len(FOODS)], "amount": amount} for at in range(10)]
            print(json.dumps({"id": str(id), "ingredients": lines}, ensure_ascii=False), file=file)


def expect_notices(ids, revision, total):
    """Empties the outbox, which has to get just these notices. A total of None is a withdrawal."""
    found = []

    def collect():
        for path in sorted(glob.glob("site/outbox/*.jsonl")):
            with open(path, encoding="utf-8") as file:
                for notice in map(json.loads, file):
                    recipe = notice["recipe"]
                    grams = recipe and sum(line["grams"] for line in recipe["ingredients"])
                    found.append((int(notice["id"]), notice["revision"], grams))
            os.remove(path)
        return len(found) >= len(ids)

    wait_for(collect)
    assert found == [(id, revision, total) for id in ids]


write_inputs()
even, odd = range(0, RECIPES, 2), range(1, RECIPES, 2)
worker = subprocess.Popen(COMMAND + ["work", "--per-editor", "1"])
try:
    expect_notices(odd, 1, 300)
    run("on", "aki")
    wait_for(lambda: run("questions", "aki"))
    run("answer", "aki", "1", "--means", "大さじ1", "--for-all")
    expect_notices(even, 1, 300)
    assert run("waiting") == "" and run("questions", "aki") == ""

    run("correct", "aki", "1", "--means", "小さじ1", "--for-all")
    expect_notices(even, 2, 100)
    run("correct", "aki", "1", "--means", "小さじ1")
    expect_notices(even, 3, None)
    assert len(run("waiting").splitlines()) == len(even)

    run("correct", "aki", "1", "--means", "大さじ1", "--for-all")
    expect_notices(even, 4, 300)
    run("teach", "ben", FOODS[9], "大1", "--grams", "220")
    expect_notices([id for id in even if id % len(FOODS) <= 9], 5, 710)

    worker.terminate()
    assert worker.wait(30) == 0
    assert not glob.glob("site/outbox/*.jsonl")
finally:
    worker.kill()
