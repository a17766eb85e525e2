#!/usr/bin/env python3
"""Asks for reports of many sizes. If the largest can be made, so can every smaller one."""
import pathlib
import sys

sys.path.insert(0, str(pathlib.Path(__file__).resolve().parent.parent / "test"))
from built_server import ask, run
from full_size import BROWSERS, FEATURES, MOST_NEEDED, MOST_PROVIDED, QUESTION, fill_fallbacks, fill_records


def check_sizes():
    # Every line loads every fallback, so both the work and the JSON grow with the audience.
    adds, native = FEATURES[:500], FEATURES[500:]
    fill_records(support=(
        (name, browser, 1, status)
        for names, status in [(adds, "missing"), (native, "supported")]
        for name in names
        for browser in BROWSERS
    ))
    fill_fallbacks([(native[:MOST_PROVIDED - 1] + [name], native[-MOST_NEEDED:]) for name in adds])
    for size in range(10, 1001, 10):
        ask({**QUESTION, "audience": QUESTION["audience"][:size]}, f"{size} groups")


run(check_sizes)
