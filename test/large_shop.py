"""For large.py and tight.py: a shop of 12 people and 400 garments, booked solid for a month."""
import os
import pathlib
import subprocess

GARMENTS = 400
PEOPLE_PER_SKILL = 4
PATTERNS = {
    "jacket": ["stage cut, 1h, cutting, anyone", "stage baste, 4h, coats", "stage finish, 4h, coats"],
    "trousers": ["stage cut, 3h, cutting", "stage sew, 4h, trousers", "stage hem, 4h, trousers"],
}


def run(*arguments, exit_code=0, timeout=None):
    command = [os.environ["PROGRAM"], *arguments, "--now", "2027-01-07 09:00"]
    done = subprocess.run(command, capture_output=True, text=True, timeout=timeout)
    assert done.returncode == exit_code, done.stderr
    return done.stdout if exit_code == 0 else done.stderr


def read(name):
    return pathlib.Path(name).read_text()


def write(name, lines):
    pathlib.Path(name).write_text("\n".join(lines))


def unbooked_shop():
    lines = []
    for skill in ["cutting", "coats", "trousers"]:
        for number in range(PEOPLE_PER_SKILL):
            lines += [f"craftsperson {skill} {number}", f"skills {skill}"]
            lines += ["hours Mon-Sat 09:00-13:00, 14:00-19:00"]
    for number in range(GARMENTS):
        name = ["jacket", "trousers"][number % 2]
        lines += [f"order Customer {number}", f"garment {name}", "ship 2027-06-30", *PATTERNS[name]]
    return lines


def stay(days):
    """The top of an order or a change, for a visitor who leaves on the last of these days."""
    visits = [f"available 2027-01-{day:02} 16:00-19:00" for day in days]
    return ["order Visitor", f"departs 2027-01-{days[-1]:02} 23:00", *visits]


def two_suits(maker=None):
    lines = stay([7, 8, 9]) + ([f"maker {maker}"] if maker else [])
    for cloth in ["navy", "grey"]:
        for name, skill in [("jacket", "coats"), ("trousers", "trousers")]:
            lines += [f"garment {cloth} {name}", *PATTERNS[name]]
            lines += ["fitting 20m, cutting", f"alterations 90m, {skill}"]
    return lines


def check_quote(workbook, maker=None):
    write("order", two_suits(maker))
    report = run("quote", workbook, "order", timeout=60)
    assert "Everything can be collected" in report, report
    assert report.count(" was ") <= 60, report


def fill_the_diary():
    write("workbook", unbooked_shop())
    run("replan", "workbook")
