#!/usr/bin/env python3
"""Runs $PROGRAM on many recipes, while three editors answer at once and the worker is killed.

The optional argument is the number of recipes."""
import random
import re
from concurrent.futures import ThreadPoolExecutor

from harness import FOODS, RECIPES, run, start_worker, stop, take_notices, wait_for, write_site


def write_inputs():
    """Returns the foods that each recipe measures in packs, which the dictionary lacks."""
    rng, packs, recipes = random.Random(1), {}, []
    for id in map(str, range(RECIPES)):
        packs[id] = [FOODS[int(len(FOODS) ** rng.random())] for _ in range(rng.randrange(4))]
        spoons = [(rng.choice(FOODS), "小さじ１と1/2") for _ in range(8)]
        recipes.append([(food, "2パック") for food in packs[id]] + spoons)
    write_site(recipes)
    return packs


def answer_five(editor):
    run("on", editor)
    answered = []
    for _ in range(5):
        asked = wait_for(lambda: re.match(r"(\d+)\. How many grams is (\S+)", run("questions", editor)))
        run("answer", editor, asked[1], "--grams", "100")
        answered.append((asked[2], asked[1]))
    return answered


def collect(notices):
    """Empties the outbox into `notices`, keeping each one's total weight."""
    for id, revision, total in take_notices():
        assert notices.setdefault((id, revision), total) == total
    return notices


packs, notices = write_inputs(), {}
worker = start_worker()
try:
    with ThreadPoolExecutor() as pool:
        numbers = dict(sum(pool.map(answer_five, ["aki", "ben", "cho"]), []))
    assert len(numbers) == 15, "a question was asked twice"
    ready = {id: foods for id, foods in packs.items() if all(food in numbers for food in foods)}
    expected = {(id, 1): 60 + 200 * len(foods) for id, foods in ready.items()}

    worker.kill()
    worker.wait()
    worker = start_worker()
    wait_for(lambda: len(collect(notices)) >= len(expected))
    assert notices == expected

    food, number = next(iter(numbers.items()))
    run("correct", "aki", number, "--grams", "90")
    for id, foods in ready.items():
        if food in foods:
            expected[id, 2] = expected[id, 1] - 20 * foods.count(food)
    wait_for(lambda: len(collect(notices)) >= len(expected))

    stop(worker)
    assert collect(notices) == expected
finally:
    worker.kill()
