#!/usr/bin/env python3
"""Runs the built program, $PROGRAM, on a book, sales and a ledger far larger than any real ones."""
import json
import os
import random
import subprocess
import tempfile
from collections import Counter
from fractions import Fraction

EDITIONS, CHAPTERS, AUTHORS, SALES, PERIODS = 20, 100, 40, 1_000_000, 40
PAID_OUT = [[f"a{author}" for author in range(at % 3, at, 3)] for at in range(PERIODS)]
rng = random.Random(1)


def revised_chapter(at, lengths, active):
    """Merges most of one chapter with the rest of the next, and rewrites some of it."""
    following = (at + 1) % CHAPTERS
    return {
        "title": f"c{at}",
        "from": [
            {"chapter": f"c{at}", "pages": lengths[at] - 7},
            {"chapter": f"c{following}", "pages": 7},
        ],
        "rewritten": f"{rng.randrange(1, 4)}/{rng.randrange(7, 30)}",
        "writers": {name: rng.randrange(1, 5) for name in rng.sample(active, 2)},
    }


def make_book():
    active = [f"a{at}" for at in range(AUTHORS)]
    lengths = [rng.randrange(10, 90) for _ in range(CHAPTERS)]
    editions = [{
        "name": "1",
        "royalty": "12.5%",
        "contracts": [
            {"author": name, "floor": "1%", "step_down": ["2/3", "1/7"]} for name in active
        ],
        "chapters": [
            {"title": f"c{at}", "added": pages, "writers": {rng.choice(active): 1}}
            for at, pages in enumerate(lengths)
        ],
    }]
    for number in range(2, EDITIONS + 1):
        retiring = [active.pop()]
        chapters = [revised_chapter(at, lengths, active) for at in range(CHAPTERS)]
        editions.append(
            {"name": str(number), "royalty": "12.5%", "retiring": retiring, "chapters": chapters}
        )
    return {"title": "Large", "editions": editions}


def name_authors(book):
    """Has every tenth chapter give a page by one author. Returns everyone's pages at the end."""
    held = [
        Counter({name: Fraction(chapter["added"]) for name in chapter["writers"]})
        for chapter in book["editions"][0]["chapters"]
    ]
    for edition in book["editions"][1:]:
        named = [None] * CHAPTERS
        for at in range(0, CHAPTERS, 10):
            named[at] = rng.choice([name for name, pages in held[at].items() if pages >= 1])
        rest = [pages - Counter([name] if name else []) for pages, name in zip(held, named)]
        for at, chapter in enumerate(edition["chapters"]):
            following, taken = (at + 1) % CHAPTERS, Counter()
            if named[following]:
                chapter["from"][1]["pages"] -= 1
                taken[named[following]] = 1
            for source, left in zip(chapter["from"], [rest[at], rest[following]]):
                part = Fraction(source["pages"]) / sum(left.values())
                taken.update({name: pages * part for name, pages in left.items()})
            if named[following]:
                chapter["from"].append(
                    {"chapter": f"c{following}", "pages": 1, "by": named[following]}
                )
            rewritten, weights = Fraction(chapter["rewritten"]), chapter["writers"]
            fresh = sum(taken.values()) * rewritten / sum(weights.values())
            held[at] = Counter({name: pages * (1 - rewritten) for name, pages in taken.items()})
            held[at].update({name: fresh * weight for name, weight in weights.items()})
    return sum(held, Counter())


def write_sales(path, count):
    """Sells every edition, and each chapter of the last. Returns the royalty in cents."""
    products = [f"{number}," for number in range(1, EDITIONS + 1)]
    products += [f"{EDITIONS},c{at}" for at in range(CHAPTERS)]
    receipts = dict.fromkeys(products, 0)
    with open(path, "w") as file:
        file.write("edition,chapter,copies,receipts\n")
        for product in rng.choices(products, k=count):
            cents = rng.randrange(10_000)
            receipts[product] += cents
            file.write(f"{product},1,{cents // 100}.{cents % 100:02}\n")
    return sum((cents + 4) // 8 for cents in receipts.values())


def write_ledger():
    """Gives everyone an advance on every edition. Returns each period's royalty in cents."""
    periods = [
        {"name": f"p{at}", "sales": f"p{at}.csv", "reserve": "1/7", "least_payment": "500"}
        for at in range(PERIODS)
    ]
    for period, names in zip(periods, PAID_OUT):
        period["pay_out"] = names
    periods[0]["advances"] = [
        {"author": f"a{at}", "edition": str(number), "amount": f"{rng.randrange(1, 3000)}.50"}
        for at in range(AUTHORS)
        for number in range(1, EDITIONS + 1)
    ]
    with open("ledger.json", "w") as file:
        json.dump({"periods": periods}, file)
    return [write_sales(period["sales"], SALES // PERIODS) for period in periods]


def run(*arguments):
    return subprocess.check_output([os.environ["PROGRAM"], *arguments], text=True)


def check(book, royalty):
    """Checks the totals. Returns the rows of the last edition's table."""
    with open("book.json", "w") as file:
        json.dump(book, file)

    tables = run("shares", "book.json").split("\n\n")
    assert len(tables) == EDITIONS
    for table in tables:
        rows = [row.split() for row in table.splitlines()[2:]]
        shares = [Fraction(row[-1]) for row in rows]
        assert len(shares) == AUTHORS and sum(shares) == 1 and min(shares) >= Fraction(1, 100)

    lines = run("statements", "book.json", "sales.csv").splitlines()
    payments = [line.split()[1] for line in lines if line.startswith("Payment: ")]
    assert len(payments) == AUTHORS
    assert sum(Fraction(payment.replace(",", "")) for payment in payments) * 100 == royalty
    return rows


def check_accounts(royalties):
    """Checks that each period earns its royalty, and that no author's cent is ever lost."""
    tables = run("accounts", "book.json", "ledger.json").split("\n\n")
    assert len(tables) == PERIODS
    owed, own_rows = Counter(), []
    for table, royalty, paid_out in zip(tables, royalties, PAID_OUT):
        rows = {}
        for name, *figures in (row.split() for row in table.splitlines()[2:]):
            rows[name] = [int(figure.replace(",", "").replace(".", "")) for figure in figures]
            _, earned, _, held, recouped, paid, carried, _ = rows[name]
            owed[name] += earned - recouped - paid
            assert owed[name] == held + carried and paid >= 0
            assert (held == carried == 0) == (name in paid_out)
            if name == "a3":
                own_rows.append([name, *figures])
        total = rows.pop("Total")
        assert len(rows) == AUTHORS and total == [sum(column) for column in zip(*rows.values())]
        assert total[1] == royalty

    lines = run("accounts", "book.json", "ledger.json", "--author", "a3").splitlines()
    assert [line.split() for line in lines if line.startswith("a")] == own_rows


scratch = tempfile.TemporaryDirectory()
os.chdir(scratch.name)

book = make_book()
royalty = write_sales("sales.csv", SALES)
check(book, royalty)

pages = name_authors(book)
for row in check(book, royalty):
    assert abs(Fraction(row[-4]) - pages[row[0]]) <= Fraction(1, 200)

# With `by`, tracing the chapters again for each period would take minutes.
check_accounts(write_ledger())
