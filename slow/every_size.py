#!/usr/bin/env python3
"""Asks for reports of many sizes. If the largest can be made, so can every smaller one."""
import pathlib
import sys

sys.path.insert(0, str(pathlib.Path(__file__).resolve().parent.parent / "test"))
from full_size import AUDIENCE, COMPONENTS, FEATURES, call, fill, fill_fallbacks, run


def check_sizes():
    # Every line loads every fallback, so both the work and the JSON grow with the audience.
    adds, native = FEATURES[:500], FEATURES[500:]
    fill("support", (
        (name, f"browser-{browser}", 1, status)
        for names, status in [(adds, "missing"), (native, "supported")]
        for name in names
        for browser in range(10)
    ))
    fill_fallbacks([(native[:49] + [name], native[-20:]) for name in adds])
    statuses = {
        size: call("POST", "/reports", {"components": COMPONENTS, "audience": AUDIENCE[:size]})[0]
        for size in range(10, 1001, 10)
    }
    refused = {size: status for size, status in statuses.items() if status != 200}
    assert not refused, refused


run(check_sizes)
