#!/usr/bin/env python3
"""Runs the built program, $PROGRAM, on a book and a sales file far larger than any real ones."""
import json
import os
import random
import subprocess
import tempfile
from collections import Counter
from fractions import Fraction

EDITIONS, CHAPTERS, AUTHORS, SALES = 20, 100, 40, 1_000_000
rng = random.Random(1)


def revised_chapter(at, lengths, active):
    """Merges most of one chapter with the rest of the next, and rewrites some of it."""
    following = (at + 1) % CHAPTERS
    return {
        "title": f"c{at}",
        "from": [
            {"chapter": f"c{at}", "pages": lengths[at] - 7},
            {"chapter": f"c{following}", "pages": 7},
        ],
        "rewritten": f"{rng.randrange(1, 4)}/{rng.randrange(7, 30)}",
        "writers": {name: rng.randrange(1, 5) for name in rng.sample(active, 2)},
    }


def make_book():
    active = [f"a{at}" for at in range(AUTHORS)]
    lengths = [rng.randrange(10, 90) for _ in range(CHAPTERS)]
    editions = [{
        "name": "1",
        "royalty": "12.5%",
        "contracts": [
            {"author": name, "floor": "1%", "step_down": ["2/3", "1/7"]} for name in active
        ],
        "chapters": [
            {"title": f"c{at}", "added": pages, "writers": {rng.choice(active): 1}}
            for at, pages in enumerate(lengths)
        ],
    }]
    for number in range(2, EDITIONS + 1):
        retiring = [active.pop()]
        chapters = [revised_chapter(at, lengths, active) for at in range(CHAPTERS)]
        editions.append(
            {"name": str(number), "royalty": "12.5%", "retiring": retiring, "chapters": chapters}
        )
    return {"title": "Large", "editions": editions}


def name_authors(book):
    """Has every tenth chapter give a page by one author. Returns everyone's pages at the end."""
    held = [
        Counter({name: Fraction(chapter["added"]) for name in chapter["writers"]})
        for chapter in book["editions"][0]["chapters"]
    ]
    for edition in book["editions"][1:]:
        named = [None] * CHAPTERS
        for at in range(0, CHAPTERS, 10):
            named[at] = rng.choice([name for name, pages in held[at].items() if pages >= 1])
        rest = [pages - Counter([name] if name else []) for pages, name in zip(held, named)]
        for at, chapter in enumerate(edition["chapters"]):
            following, taken = (at + 1) % CHAPTERS, Counter()
            if named[following]:
                chapter["from"][1]["pages"] -= 1
                taken[named[following]] = 1
            for source, left in zip(chapter["from"], [rest[at], rest[following]]):
                part = Fraction(source["pages"]) / sum(left.values())
                taken.update({name: pages * part for name, pages in left.items()})
            if named[following]:
                chapter["from"].append(
                    {"chapter": f"c{following}", "pages": 1, "by": named[following]}
                )
            rewritten, weights = Fraction(chapter["rewritten"]), chapter["writers"]
            fresh = sum(taken.values()) * rewritten / sum(weights.values())
            held[at] = Counter({name: pages * (1 - rewritten) for name, pages in taken.items()})
            held[at].update({name: fresh * weight for name, weight in weights.items()})
    return sum(held, Counter())


def write_sales():
    """Sells every edition, and each chapter of the last. Returns the royalty in cents."""
    products = [f"{number}," for number in range(1, EDITIONS + 1)]
    products += [f"{EDITIONS},c{at}" for at in range(CHAPTERS)]
    receipts = dict.fromkeys(products, 0)
    with open("sales.csv", "w") as file:
        file.write("edition,chapter,copies,receipts\n")
        for product in rng.choices(products, k=SALES):
            cents = rng.randrange(10_000)
            receipts[product] += cents
            file.write(f"{product},1,{cents // 100}.{cents % 100:02}\n")
    return sum((cents + 4) // 8 for cents in receipts.values())


def run(*arguments):
    return subprocess.check_output([os.environ["PROGRAM"], *arguments], text=True)


def check(book, royalty):
    """Checks the totals. Returns the rows of the last edition's table."""
    with open("book.json", "w") as file:
        json.dump(book, file)

    tables = run("shares", "book.json").split("\n\n")
    assert len(tables) == EDITIONS
    for table in tables:
        rows = [row.split() for row in table.splitlines()[2:]]
        shares = [Fraction(row[-1]) for row in rows]
        assert len(shares) == AUTHORS and sum(shares) == 1 and min(shares) >= Fraction(1, 100)

    lines = run("statements", "book.json", "sales.csv").splitlines()
    payments = [line.split()[1] for line in lines if line.startswith("Payment: ")]
    assert len(payments) == AUTHORS
    assert sum(Fraction(payment.replace(",", "")) for payment in payments) * 100 == royalty
    return rows


scratch = tempfile.TemporaryDirectory()
os.chdir(scratch.name)

book = make_book()
royalty = write_sales()
check(book, royalty)

pages = name_authors(book)
for row in check(book, royalty):
    assert abs(Fraction(row[-4]) - pages[row[0]]) <= Fraction(1, 200)
