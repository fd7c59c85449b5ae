#!/usr/bin/env python3
"""Books and rebooks two suits in a shop of 12 people who have no free minute for a month."""
import datetime
import os
import re
import subprocess

GARMENTS = 400
PATTERNS = {
    "jacket": ["stage cut, 1h, cutting, anyone", "stage baste, 4h, coats", "stage finish, 4h, coats"],
    "trousers": ["stage cut, 3h, cutting", "stage sew, 4h, trousers", "stage hem, 4h, trousers"],
}


def run(*arguments, exit_code=0, timeout=None):
    command = [os.environ["PROGRAM"], *arguments, "--now", "2027-01-07 09:00"]
    done = subprocess.run(command, capture_output=True, text=True, timeout=timeout)
    assert done.returncode == exit_code, done.stderr
    return done.stdout if exit_code == 0 else done.stderr


def write(name, lines):
    with open(name, "w") as file:
        file.write("\n".join(lines))


workbook = []
for skill in ["cutting", "coats", "trousers"]:
    for number in range(4):
        workbook += [f"craftsperson {skill} {number}", f"skills {skill}"]
        workbook += ["hours Mon-Sat 09:00-13:00, 14:00-19:00"]
for number in range(GARMENTS):
    name = ["jacket", "trousers"][number % 2]
    workbook += [f"order Customer {number}", f"garment {name}", "ship 2027-06-30", *PATTERNS[name]]
write("workbook", workbook)
run("replan", "workbook")

order = ["order Visitor", "departs 2027-01-09 23:00"]
order += [f"available 2027-01-0{day} 16:00-19:00" for day in (7, 8, 9)]
for cloth in ["navy", "grey"]:
    for name, skill in [("jacket", "coats"), ("trousers", "trousers")]:
        order += [f"garment {cloth} {name}", *PATTERNS[name]]
        order += ["fitting 20m, cutting", f"alterations 90m, {skill}"]
write("order", order)


def due_soon(garment):
    """Has it shipped two days after its last booking."""
    last_day = datetime.date.fromisoformat(max(re.findall(r"booked .*, (\S+)", garment)))
    return garment.replace("2027-06-30", str(last_day + datetime.timedelta(days=2)))


def check_quote(book, maker_lines):
    write("asking", [order[0], *maker_lines, *order[1:]])
    report = run("quote", book, "asking", timeout=60)
    assert "Everything can be collected" in report, report
    assert report.count(" was ") <= 60, report


for number in range(4):
    check_quote("workbook", [f"maker coats {number}"])

with open("workbook") as file:
    crew, *garments = re.split("(?=order )", file.read())
write("tight", [crew, *map(due_soon, garments)])
check_quote("tight", [])

report = run("book", "workbook", "order")
assert "Everything can be collected" in report, report
assert 0 < report.count(" was ") <= 30, report
run("check", "workbook")

# The flight is put back, and then the cutter who holds the first fitting falls ill.
change = ["order Visitor", "departs 2027-01-13 23:00"]
change += [f"available 2027-01-{day} 16:00-19:00" for day in (11, 12, 13)]
write("change", change + [line for line in order if line.startswith("garment")])
report = run("rebook", "workbook", "change")
assert "Everything can be collected" in report, report
run("check", "workbook")

# A tenth of the jackets ask for the same maker.
with open("workbook") as file:
    write("asking", [file.read().replace("garment jacket", "garment jacket\nmaker coats 0", 20)])
assert "maker asked for: coats 0" in run("check", "asking", exit_code=1)
run("replan", "asking")
run("check", "asking")

day, fitter = re.search(r"(2027-\S+) .*fitting 1 +with (.*)", report).groups()
with open("workbook") as file:
    write("workbook", [file.read().replace(f"person {fitter}", f"person {fitter}\naway {day}")])
refusal = run("replan", "workbook", exit_code=1)
assert re.findall("Rebook: (.*)", refusal) == ["Visitor"], refusal
