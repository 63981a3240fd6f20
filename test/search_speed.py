#!/usr/bin/env python3
"""Checks that a search shows its result within a second, in a full notebook with 2,000 saved."""
import sys
import time

sys.dont_write_bytecode = True
from eye.posing import pose

SAVED = 2000
MORE = 10


def seconds_for(searches):
    started = time.monotonic()
    reports = pose(f"search_again({SAVED}, {searches})")
    assert len(reports) == searches
    assert all(report.startswith("Nothing new here.") for report in reports)
    return time.monotonic() - started


if __name__ == "__main__":
    # A page test's clock is simulated, so the same walk is timed with and without its searches. The
    # first run only builds the page.
    seconds_for(0)
    each = (seconds_for(MORE) - seconds_for(0)) / MORE
    print(f"With {SAVED} saved, another search takes {each:.2f} s.")
    sys.exit(0 if each < 1 else 1)
