#!/usr/bin/env python3
"""Runs each kind of plan through the built program, in the shop of large_shop.py.

It quotes two suits with each coat maker, and limits the time and the moves. Then it books and
rebooks them, hands jackets to one maker, and has a fitter fall ill. main() lists those steps, and
each leaves the file "workbook" as the next one needs it.
"""
import re

from large_shop import (
    PEOPLE_PER_SKILL, check_quote, fill_the_diary, read, run, stay, two_suits, write,
)


def quote_with_each_maker():
    for number in range(PEOPLE_PER_SKILL):
        check_quote("workbook", f"coats {number}")


def book_the_suits():
    write("order", two_suits())
    report = run("book", "workbook", "order")
    assert "Everything can be collected" in report, report
    assert 0 < report.count(" was ") <= 30, report
    run("check", "workbook")


def put_the_flight_back():
    """Returns the day of the first new fitting, and who holds it."""
    garments = [line for line in two_suits() if line.startswith("garment")]
    write("change", stay([11, 12, 13]) + garments)
    report = run("rebook", "workbook", "change")
    assert "Everything can be collected" in report, report
    run("check", "workbook")
    return re.search(r"(2027-\S+) .*fitting 1 +with (.*)", report).groups()


def hand_a_tenth_of_the_jackets_to_one_maker():
    asking = read("workbook").replace("garment jacket", "garment jacket\nmaker coats 0", 20)
    write("asking", [asking])
    assert "maker asked for: coats 0" in run("check", "asking", exit_code=1)
    run("replan", "asking")
    run("check", "asking")


def list_whom_to_ring(day, fitter):
    """With their fitter ill, the visitor is the only one."""
    write("ill", [read("workbook").replace(f"person {fitter}", f"person {fitter}\naway {day}")])
    refusal = run("replan", "ill", exit_code=1)
    assert re.findall("Rebook: (.*)", refusal) == ["Visitor"], refusal


def main():
    fill_the_diary()
    quote_with_each_maker()
    book_the_suits()
    day, fitter = put_the_flight_back()
    hand_a_tenth_of_the_jackets_to_one_maker()
    list_whom_to_ring(day, fitter)


if __name__ == "__main__":
    main()
