#!/usr/bin/env python3
"""Runs $PROGRAM on many recipes, while three editors answer at once and the worker is killed.

The optional argument is the number of recipes."""
import glob
import json
import os
import random
import re
import subprocess
import sys
import time
from concurrent.futures import ThreadPoolExecutor

COMMAND = [os.environ["PROGRAM"], "site"]
RECIPES = int(sys.argv[1]) if len(sys.argv) > 1 else 20_000
FOODS = [f"食材{number}" for number in range(5_000)]


def run(*words):
    return subprocess.check_output(COMMAND + list(words), encoding="utf-8", timeout=120)


def wait_for(condition):
    deadline = time.monotonic() + 120
    while not (found := condition()):
        assert time.monotonic() < deadline, "gave up waiting for the worker"
        time.sleep(0.1)
    return found


def write_inputs():
    """Returns the foods that each recipe measures in packs, which the dictionary lacks."""
    os.makedirs("site/inbox")
    with open("site/dictionary.json", "w") as file:
        json.dump({"ingredients": [{"name": food, "grams": {"大さじ1": 15}} for food in FOODS]}, file)
    rng, packs = random.Random(1), {}
    with open("site/inbox/all", "w", encoding="utf-8") as file:
        for id in map(str, range(RECIPES)):
            packs[id] = [FOODS[int(len(FOODS) ** rng.random())] for _ in range(rng.randrange(4))]
            lines = [{"name": food, "amount": "2パック"} for food in packs[id]]
            lines += [{"name": rng.choice(FOODS), "amount": "小さじ１と1/2"} for _ in range(8)]
            print(json.dumps({"id": id, "ingredients": lines}, ensure_ascii=False), file=file)
    return packs


def answer_five(editor):
    run("on", editor)
    answered = []
    for _ in range(5):
        asked = wait_for(lambda: re.match(r"(\d+)\. How many grams is (\S+)", run("questions", editor)))
        run("answer", editor, asked[1], "--grams", "100")
        answered.append((asked[2], asked[1]))
    return answered


def collect(notices):
    """Empties the outbox into `notices`, keeping each one's total weight."""
    for path in sorted(glob.glob("site/outbox/*.jsonl")):
        with open(path, encoding="utf-8") as file:
            for notice in map(json.loads, file):
                total = sum(line["grams"] for line in notice["recipe"]["ingredients"])
                assert notices.setdefault((notice["id"], notice["revision"]), total) == total
        os.remove(path)
    return notices


packs, notices = write_inputs(), {}
worker = subprocess.Popen(COMMAND + ["work"])
try:
    with ThreadPoolExecutor() as pool:
        numbers = dict(sum(pool.map(answer_five, ["aki", "ben", "cho"]), []))
    assert len(numbers) == 15, "a question was asked twice"
    ready = {id: foods for id, foods in packs.items() if all(food in numbers for food in foods)}
    expected = {(id, 1): 60 + 200 * len(foods) for id, foods in ready.items()}

    worker.kill()
    worker.wait()
    worker = subprocess.Popen(COMMAND + ["work"])
    wait_for(lambda: len(collect(notices)) >= len(expected))
    assert notices == expected

    food, number = next(iter(numbers.items()))
    run("correct", "aki", number, "--grams", "90")
    for id, foods in ready.items():
        if food in foods:
            expected[id, 2] = expected[id, 1] - 20 * foods.count(food)
    wait_for(lambda: len(collect(notices)) >= len(expected))

    worker.terminate()
    assert worker.wait(30) == 0
    assert collect(notices) == expected
finally:
    worker.kill()
