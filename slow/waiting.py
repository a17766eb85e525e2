#!/usr/bin/env python3
"""Asks for searches of ten or twelve fallbacks, with hundreds of already loaded ones behind them."""
import itertools
import pathlib
import sys

sys.path.insert(0, str(pathlib.Path(__file__).resolve().parent.parent / "test"))
from built_server import ask, run
from full_size import (
    COMPONENTS, FALLBACKS, FEATURES, MANY_BROWSERS, MANY_VERSIONS, about_many_browsers, chain, fill_fallbacks,
    fill_records, rng, support_in_many,
)

KEYS, CHAIN = FEATURES[:12], FEATURES[12:990]


def record_keys():
    """Each browser has three of the first ten keys, and nothing else."""
    keys = [set(rng.sample(range(10), 3)) for _ in MANY_BROWSERS]
    fill_records(
        MANY_VERSIONS,
        needs=((name, need) for name in COMPONENTS for need in rng.sample(CHAIN, 200)),
        support=support_in_many(lambda at, browser: at in keys[browser]),
    )
    return keys


def record_chain(starters, waiting):
    """The site has a chain of 488, but for one link, which `waiting` of them come after. Any of the
    starters stands in for that link, if the browser has its key. Returns the question to ask."""
    links = chain(CHAIN)
    provides, _ = links.pop(488 - waiting)
    fill_fallbacks([(provides, [key]) for key in KEYS[:starters]] + links, sizes=[1000] * 500)
    return {**about_many_browsers(), "already_loaded": FALLBACKS[starters:starters + 488]}


def most_served(keys, count):
    return max(
        5 * 10**12 * sum(not some.isdisjoint(chosen) for some in keys)
        for chosen in itertools.combinations(range(10), count)
    )


def check_searches():
    keys = record_keys()
    fewest = next(count for count in range(11) if most_served(keys, count) == 10**15)

    # With more than 20 waiting, a shipment needn't be the best, but it has to say so.
    for waiting in [20, 488]:
        question = record_chain(10, waiting)
        report = ask(question, f"ten, with {waiting} waiting")
        shipment = report["shipment"]
        assert shipment["bytes"] == 1000 * fewest if shipment["is_smallest"] else waiting > 20
        assert all(len(line["load"]) == 1 for line in report["audience"])

        report = ask({**question, "max_bytes": 1000 * fewest - 1}, "and a byte less")
        assert report["visitors"]["degraded"] > 0

    for waiting in [20, 100, 488]:
        question = record_chain(12, waiting)
        report = ask({**question, "max_bytes": 6000}, f"twelve, with {waiting} waiting")
        assert report["visitors"]["degraded"] > 0
        if report["budget"]["serves_most"] or waiting <= 20:
            assert report["budget"]["serves_most"] and report["shipment"]["is_smallest"]
            assert report["visitors"]["degraded"] == most_served(keys, 6) < 10**15


run(check_searches)
