#!/usr/bin/env python3
"""Limits the time and the moves of a quote in the large shop, when every garment is due soon."""
import datetime
import re

from large_shop import check_quote, fill_the_diary, read, write


def due_soon(garment):
    """Has it shipped two days after its last booking."""
    last_day = datetime.date.fromisoformat(max(re.findall(r"booked .*, (\S+)", garment)))
    return garment.replace("2027-06-30", str(last_day + datetime.timedelta(days=2)))


fill_the_diary()
crew, *garments = re.split("(?=order )", read("workbook"))
write("tight", [crew, *map(due_soon, garments)])
check_quote("tight")
