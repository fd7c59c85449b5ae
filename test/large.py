#!/usr/bin/env python3
"""Runs the built program on a shop of 12 people and 400 garments, with no free minute for a month.

It quotes two suits with each coat maker and with tight shipping dates, and limits the time and the
moves. Then it books and rebooks them, hands jackets to one maker, and has a fitter fall ill. main()
lists those steps, and each leaves the file "workbook" as the next one needs it.
"""
import datetime
import os
import pathlib
import re
import subprocess

GARMENTS = 400
PEOPLE_PER_SKILL = 4
PATTERNS = {
    "jacket": ["stage cut, 1h, cutting, anyone", "stage baste, 4h, coats", "stage finish, 4h, coats"],
    "trousers": ["stage cut, 3h, cutting", "stage sew, 4h, trousers", "stage hem, 4h, trousers"],
}


def run(*arguments, exit_code=0, timeout=None):
    command = [os.environ["PROGRAM"], *arguments, "--now", "2027-01-07 09:00"]
    done = subprocess.run(command, capture_output=True, text=True, timeout=timeout)
    assert done.returncode == exit_code, done.stderr
    return done.stdout if exit_code == 0 else done.stderr


def read(name):
    return pathlib.Path(name).read_text()


def write(name, lines):
    pathlib.Path(name).write_text("\n".join(lines))


def unbooked_shop():
    lines = []
    for skill in ["cutting", "coats", "trousers"]:
        for number in range(PEOPLE_PER_SKILL):
            lines += [f"craftsperson {skill} {number}", f"skills {skill}"]
            lines += ["hours Mon-Sat 09:00-13:00, 14:00-19:00"]
    for number in range(GARMENTS):
        name = ["jacket", "trousers"][number % 2]
        lines += [f"order Customer {number}", f"garment {name}", "ship 2027-06-30", *PATTERNS[name]]
    return lines


def stay(days):
    """The top of an order or a change, for a visitor who leaves on the last of these days."""
    visits = [f"available 2027-01-{day:02} 16:00-19:00" for day in days]
    return ["order Visitor", f"departs 2027-01-{days[-1]:02} 23:00", *visits]


def two_suits(maker=None):
    lines = stay([7, 8, 9]) + ([f"maker {maker}"] if maker else [])
    for cloth in ["navy", "grey"]:
        for name, skill in [("jacket", "coats"), ("trousers", "trousers")]:
            lines += [f"garment {cloth} {name}", *PATTERNS[name]]
            lines += ["fitting 20m, cutting", f"alterations 90m, {skill}"]
    return lines


def due_soon(garment):
    """Has it shipped two days after its last booking."""
    last_day = datetime.date.fromisoformat(max(re.findall(r"booked .*, (\S+)", garment)))
    return garment.replace("2027-06-30", str(last_day + datetime.timedelta(days=2)))


def check_quote(workbook, maker=None):
    write("order", two_suits(maker))
    report = run("quote", workbook, "order", timeout=60)
    assert "Everything can be collected" in report, report
    assert report.count(" was ") <= 60, report


def fill_the_diary():
    write("workbook", unbooked_shop())
    run("replan", "workbook")


def quote_with_each_maker():
    for number in range(PEOPLE_PER_SKILL):
        check_quote("workbook", f"coats {number}")


def quote_with_tight_shipping_dates():
    crew, *garments = re.split("(?=order )", read("workbook"))
    write("tight", [crew, *map(due_soon, garments)])
    check_quote("tight")


def book_the_suits():
    write("order", two_suits())
    report = run("book", "workbook", "order")
    assert "Everything can be collected" in report, report
    assert 0 < report.count(" was ") <= 30, report
    run("check", "workbook")


def put_the_flight_back():
    """Returns the day of the first new fitting, and who holds it."""
    garments = [line for line in two_suits() if line.startswith("garment")]
    write("change", stay([11, 12, 13]) + garments)
    report = run("rebook", "workbook", "change")
    assert "Everything can be collected" in report, report
    run("check", "workbook")
    return re.search(r"(2027-\S+) .*fitting 1 +with (.*)", report).groups()


def hand_a_tenth_of_the_jackets_to_one_maker():
    asking = read("workbook").replace("garment jacket", "garment jacket\nmaker coats 0", 20)
    write("asking", [asking])
    assert "maker asked for: coats 0" in run("check", "asking", exit_code=1)
    run("replan", "asking")
    run("check", "asking")


def list_whom_to_ring(day, fitter):
    """With their fitter ill, the visitor is the only one."""
    write("ill", [read("workbook").replace(f"person {fitter}", f"person {fitter}\naway {day}")])
    refusal = run("replan", "ill", exit_code=1)
    assert re.findall("Rebook: (.*)", refusal) == ["Visitor"], refusal


def main():
    fill_the_diary()
    quote_with_each_maker()
    quote_with_tight_shipping_dates()
    book_the_suits()
    day, fitter = put_the_flight_back()
    hand_a_tenth_of_the_jackets_to_one_maker()
    list_whom_to_ring(day, fitter)


if __name__ == "__main__":
    main()
