#!/usr/bin/env python3
"""Books two suits into a shop of 12 people who have no free minute for a month."""
import os
import subprocess

GARMENTS = 400
PATTERNS = {
    "jacket": ["stage cut, 1h, cutting, anyone", "stage baste, 4h, coats", "stage finish, 4h, coats"],
    "trousers": ["stage cut, 3h, cutting", "stage sew, 4h, trousers", "stage hem, 4h, trousers"],
}


def run(*arguments):
    command = [os.environ["PROGRAM"], *arguments, "--now", "2027-01-07 09:00"]
    return subprocess.run(command, check=True, stdout=subprocess.PIPE, text=True).stdout


def write(name, lines):
    with open(name, "w") as file:
        file.write("\n".join(lines))


workbook = []
for skill in ["cutting", "coats", "trousers"]:
    for number in range(4):
        workbook += [f"craftsperson {skill} {number}", f"skills {skill}"]
        workbook += ["hours Mon-Sat 09:00-13:00, 14:00-19:00"]
for number in range(GARMENTS):
    name = ["jacket", "trousers"][number % 2]
    workbook += [f"order Customer {number}", f"garment {name}", "ship 2027-06-30", *PATTERNS[name]]
write("workbook", workbook)
run("replan", "workbook")

order = ["order Visitor", "departs 2027-01-09 23:00"]
order += [f"available 2027-01-0{day} 16:00-19:00" for day in (7, 8, 9)]
for cloth in ["navy", "grey"]:
    for name, skill in [("jacket", "coats"), ("trousers", "trousers")]:
        order += [f"garment {cloth} {name}", *PATTERNS[name]]
        order += ["fitting 20m, cutting", f"alterations 90m, {skill}"]
write("order", order)

report = run("book", "workbook", "order")
assert "Everything can be collected" in report, report
assert 0 < report.count(" was ") <= 30, report
run("check", "workbook")
