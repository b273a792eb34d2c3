#!/usr/bin/env python3
"""Runs the built program, $PROGRAM, on a book and a sales file far larger than any real ones."""
import json
import os
import random
import subprocess
import tempfile
from fractions import Fraction

EDITIONS, CHAPTERS, AUTHORS, SALES = 20, 100, 40, 1_000_000
rng = random.Random(1)


def revised_chapter(at, lengths, active):
    """Merges most of one chapter with the rest of the next, and rewrites some of it."""
    following = (at + 1) % CHAPTERS
    return {
        "title": f"c{at}",
        "from": [
            {"chapter": f"c{at}", "pages": lengths[at] - 7},
            {"chapter": f"c{following}", "pages": 7},
        ],
        "rewritten": f"{rng.randrange(1, 4)}/{rng.randrange(7, 30)}",
        "writers": {name: rng.randrange(1, 5) for name in rng.sample(active, 2)},
    }


def make_book():
    active = [f"a{at}" for at in range(AUTHORS)]
    lengths = [rng.randrange(10, 90) for _ in range(CHAPTERS)]
    editions = [{
        "name": "1",
        "royalty": "12.5%",
        "contracts": [
            {"author": name, "floor": "1%", "step_down": ["2/3", "1/7"]} for name in active
        ],
        "chapters": [
            {"title": f"c{at}", "added": pages, "writers": {rng.choice(active): 1}}
            for at, pages in enumerate(lengths)
        ],
    }]
    for number in range(2, EDITIONS + 1):
        retiring = [active.pop()]
        chapters = [revised_chapter(at, lengths, active) for at in range(CHAPTERS)]
        editions.append(
            {"name": str(number), "royalty": "12.5%", "retiring": retiring, "chapters": chapters}
        )
    return {"title": "Large", "editions": editions}


def write_sales():
    """Sells every edition, and each chapter of the last. Returns the royalty in cents."""
    products = [f"{number}," for number in range(1, EDITIONS + 1)]
    products += [f"{EDITIONS},c{at}" for at in range(CHAPTERS)]
    receipts = dict.fromkeys(products, 0)
    with open("sales.csv", "w") as file:
        file.write("edition,chapter,copies,receipts\n")
        for product in rng.choices(products, k=SALES):
            cents = rng.randrange(10_000)
            receipts[product] += cents
            file.write(f"{product},1,{cents // 100}.{cents % 100:02}\n")
    return sum((cents + 4) // 8 for cents in receipts.values())


def run(*arguments):
    return subprocess.check_output([os.environ["PROGRAM"], *arguments], text=True)


scratch = tempfile.TemporaryDirectory()
os.chdir(scratch.name)

with open("book.json", "w") as file:
    json.dump(make_book(), file)
royalty = write_sales()

tables = run("shares", "book.json").split("\n\n")
assert len(tables) == EDITIONS
for table in tables:
    shares = [Fraction(row.split()[-1]) for row in table.splitlines()[2:]]
    assert len(shares) == AUTHORS and sum(shares) == 1 and min(shares) >= Fraction(1, 100)

lines = run("statements", "book.json", "sales.csv").splitlines()
payments = [line.split()[1] for line in lines if line.startswith("Payment: ")]
assert len(payments) == AUTHORS
assert sum(Fraction(payment.replace(",", "")) for payment in payments) * 100 == royalty
