"""What load.py and meanings.py share. Each runs $PROGRAM on the folder site/."""
import glob
import json
import os
import subprocess
import sys
import time

COMMAND = [os.environ["PROGRAM"], "site"]
RECIPES = int(sys.argv[1]) if len(sys.argv) > 1 else 20_000
FOODS = [f"食材{number}" for number in range(5_000)]


def write_site(recipes):
    """Writes a dictionary in which each food is 15 g a tablespoon, and one file for the inbox.

    Each recipe is a list of (name, amount), and its id is its position."""
    os.makedirs("site/inbox")
    with open("site/dictionary.json", "w") as file:
        json.dump({"ingredients": [{"name": food, "grams": {"大さじ1": 15}} for food in FOODS]}, file)
    with open("site/inbox/all", "w", encoding="utf-8") as file:
        for id, recipe in enumerate(recipes):
            lines = [{"name": name, "amount": amount} for name, amount in recipe]
            print(json.dumps({"id": str(id), "ingredients": lines}, ensure_ascii=False), file=file)


def start_worker(*options):
    return subprocess.Popen(COMMAND + ["work", *options])


def stop(worker):
    worker.terminate()
    assert worker.wait(30) == 0


def run(*words):
    return subprocess.check_output(COMMAND + list(words), encoding="utf-8", timeout=120)


def wait_for(condition):
    deadline = time.monotonic() + 120
    while not (found := condition()):
        assert time.monotonic() < deadline, "gave up waiting for the worker"
        time.sleep(0.1)
    return found


def take_notices():
    """Empties the outbox. Returns each notice's id, revision and total weight, or None for the
    weight of a withdrawal."""
    found = []
    for path in sorted(glob.glob("site/outbox/*.jsonl")):
        with open(path, encoding="utf-8") as file:
            for notice in map(json.loads, file):
                recipe = notice["recipe"]
                total = recipe and sum(line["grams"] for line in recipe["ingredients"])
                found.append((notice["id"], notice["revision"], total))
        os.remove(path)
    return found
