#!/usr/bin/env python3
"""Measures how often the search misses a plan, as the example shop fills up an order at a time.

A plan for an order that asks for a maker, or has one visit fewer, also suits the order itself. So
none of those may get a better answer. Run it as `PROGRAM=tmp/fittings slow/busy.py`.
"""
import multiprocessing
import os
import pathlib
import random
import re
import subprocess
import tempfile

SHOPS = 300
WORKBOOK = (pathlib.Path(__file__).parent / "../examples/workbook.txt").read_text()
GARMENTS = ["navy jacket", "navy trousers", "grey jacket", "grey trousers"]
HOURS = ["10:00-13:00", "15:00-19:00", "17:00-20:00", "09:00-20:00"]


def answer(workbook, order, *command):
    """Whether each garment is collected, and minus the moves. So a better answer is greater."""
    path = workbook.with_name("order")
    path.write_text("\n".join(order))
    arguments = [os.environ["PROGRAM"], *command, workbook, path, "--now", "2027-01-07 09:00"]
    done = subprocess.run(arguments, capture_output=True, text=True)
    assert done.returncode == 0 or "no way was found to hold" in done.stderr, done.stderr
    collected = [word == "collect" for word in re.findall("  (collect|ship) ", done.stdout)]
    return collected, -done.stdout.count(" was ")


def fill_shop(seed):
    """Returns each order's answer, and the best of those for it and its stricter versions."""
    rng = random.Random(seed)
    answers = []
    with tempfile.TemporaryDirectory() as folder:
        workbook = pathlib.Path(folder, "workbook")
        workbook.write_text(WORKBOOK)
        for customer in "ABCDEF":
            days = sorted(rng.sample([7, 8, 9, 11, 12, 13, 14], rng.randint(2, 3)))
            visits = [f"available 2027-01-{day:02} {rng.choice(HOURS)}" for day in days]
            garments = [f"garment {name}" for name in rng.sample(GARMENTS, rng.randint(1, 4))]
            order = [f"order {customer}", "departs 2027-01-20 23:00", *visits, *garments]
            stricter = [[order[0], f"maker {name}", *order[1:]] for name in ["Chan", "Lee"]]
            stricter += [[line for line in order if line != visit] for visit in visits]
            others = [answer(workbook, each, "quote") for each in stricter]
            own = answer(workbook, order, "book", "--ship")
            answers.append((own, max(own, *others)))
    return answers


if __name__ == "__main__":
    with multiprocessing.Pool() as pool:
        answers = [pair for shop in pool.map(fill_shop, range(SHOPS), 1) for pair in shop]

    missed = sum(own[0] < best[0] for own, best in answers)
    print(f"{missed} of {len(answers)} orders were needlessly refused, or had a garment shipped")
    moving = [(own, best) for own, best in answers if own[0] == best[0] and own[1] < 0]
    wasteful = sum(own < best for own, best in moving)
    print(f"{wasteful} of the {len(moving)} that moved a job could have moved fewer")
    assert missed <= len(answers) / 500 and wasteful <= len(moving) / 50
