#!/usr/bin/env python3
"""Fills the quota of fallbacks with families of ten, which are searched however long that takes."""
import itertools

from built_server import ask, run
from full_size import (
    COMPONENTS, FALLBACKS, FEATURES, MANY_BROWSERS, MANY_VERSIONS, MOST_NEEDED, MOST_PROVIDED,
    about_many_browsers, fill_fallbacks, fill_records, rng, support_in_many,
)

KEYS, NATIVE, NEEDED = FEATURES[:10], FEATURES[10:50], FEATURES[50:]
SHARE = len(NEEDED) // 50  # The needs that each of the 50 families meets.


def check_families():
    """A family's fallbacks all provide the same, but each needs its own key, which nothing provides.
    Each browser has five of the keys, so it can run five of each family's fallbacks."""
    keys_of = rng.sample(list(itertools.combinations(KEYS, 5)), len(MANY_BROWSERS))
    fill_records(
        MANY_VERSIONS,
        needs=((name, need) for name in COMPONENTS for need in rng.sample(NEEDED, 200)),
        support=support_in_many(
            lambda at, browser: FEATURES[at] in keys_of[browser] or FEATURES[at] in NATIVE, otherwise="missing"
        ),
    )
    sizes = fill_fallbacks([
        (NEEDED[first:first + SHARE] + NATIVE[:MOST_PROVIDED - SHARE], [key] + NATIVE[:MOST_NEEDED - 1])
        for first in range(0, len(NEEDED), SHARE)
        for key in KEYS
    ])

    enough = [
        chosen
        for count in range(11)
        for chosen in itertools.combinations(range(10), count)
        if all(any(KEYS[at] in keys for at in chosen) for keys in keys_of)
    ]
    fewest = sum(
        min(sum(sizes[first + at] for at in chosen) for chosen in enough)
        for first in range(0, len(FALLBACKS), 10)
    )

    report = ask(about_many_browsers(visitors=1), "50 families of ten")
    assert report["visitors"]["degraded"] == 1000
    assert (report["shipment"]["bytes"], report["shipment"]["is_smallest"]) == (fewest, True)


run(check_families)
