#!/usr/bin/env python3
"""Asks for searches of ten or twelve fallbacks, with hundreds of the site's own fallbacks behind them."""
import itertools
import pathlib
import sys

sys.path.insert(0, str(pathlib.Path(__file__).resolve().parent.parent / "test"))
from full_size import COMPONENTS, FALLBACKS, FEATURES, fill, fill_fallbacks, report_having, rng, run

BROWSERS = [f"browser-{n:056}" for n in range(200)]
AUDIENCE = [
    {"browser": browser, "version": str(version), "visitors": 10**12}
    for browser in BROWSERS
    for version in range(1, 6)
]
KEYS, CHAIN = FEATURES[:12], FEATURES[12:990]


def record_keys():
    """Each browser has three of the first ten keys, and nothing else."""
    keys = [set(rng.sample(range(10), 3)) for _ in BROWSERS]
    fill("browser_version", ((browser, version) for browser in BROWSERS for version in range(1, 6)))
    fill("component_need", ((name, need) for name in COMPONENTS for need in rng.sample(CHAIN, 200)))
    fill("support", (
        (feature, browser, 1, "supported" if at in some else "broken")
        for at, feature in enumerate(FEATURES)
        for browser, some in zip(BROWSERS, keys)
    ))
    return keys


def record_chain(starters, waiting):
    """The site has a chain of 488, but for one link, which `waiting` of them come after. Any of the
    starters stands in for that link, if the browser has its key."""
    links = [(CHAIN[max(n - 48, 0):n + 2], CHAIN[max(n - 20, 0):n]) for n in range(0, len(CHAIN), 2)]
    provides, _ = links.pop(488 - waiting)
    fill_fallbacks([(provides, [key]) for key in KEYS[:starters]] + links, sizes=[1000] * 500)
    return FALLBACKS[starters:starters + 488]


def most_served(keys, count):
    return max(
        5 * 10**12 * sum(not some.isdisjoint(chosen) for some in keys)
        for chosen in itertools.combinations(range(10), count)
    )


def check_searches():
    keys = record_keys()
    fewest = next(count for count in range(11) if most_served(keys, count) == 10**15)

    # With more than 20 waiting, a shipment needn't be the best, but it has to say so.
    for waiting in [20, 488]:
        own = record_chain(10, waiting)
        report = report_having(f"ten, with {waiting} waiting", own, AUDIENCE)
        shipment = report["shipment"]
        assert shipment["bytes"] == 1000 * fewest if shipment["is_smallest"] else waiting > 20
        assert all(len(line["load"]) == 1 for line in report["audience"])

        report = report_having("and a byte less", own, AUDIENCE, max_bytes=1000 * fewest - 1)
        assert report["visitors"]["degraded"] > 0

    for waiting in [20, 100, 488]:
        own = record_chain(12, waiting)
        report = report_having(f"twelve, with {waiting} waiting", own, AUDIENCE, max_bytes=6000)
        assert report["shipment"]["bytes"] <= 6000 and report["visitors"]["degraded"] > 0
        if report["budget"]["serves_most"] or waiting <= 20:
            assert report["budget"]["serves_most"] and report["shipment"]["is_smallest"]
            assert report["visitors"]["degraded"] == most_served(keys, 6) < 10**15


run(check_searches)
