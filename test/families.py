#!/usr/bin/env python3
"""Fills the quota of fallbacks with families of ten, which are searched however long that takes."""
import itertools
import time

from full_size import COMPONENTS, FALLBACKS, FEATURES, call, fill, fill_fallbacks, rng, run

KEYS, NATIVE, NEEDED = FEATURES[:10], FEATURES[10:50], FEATURES[50:]
BROWSERS = [f"browser-{n}" for n in range(200)]


def check_families():
    """A family's fallbacks all provide the same, but each needs its own key, which nothing provides.
    Each browser has five of the keys, so it can run five of each family's fallbacks."""
    keys_of = dict(zip(BROWSERS, rng.sample(list(itertools.combinations(KEYS, 5)), len(BROWSERS))))
    fill("browser_version", ((browser, version) for browser in BROWSERS for version in range(1, 6)))
    fill("component_need", ((name, need) for name in COMPONENTS for need in rng.sample(NEEDED, 200)))
    fill("support", (
        (feature, browser, 1, "supported" if feature in keys or feature in NATIVE else "missing")
        for feature in FEATURES
        for browser, keys in keys_of.items()
    ))
    sizes = fill_fallbacks([
        (NEEDED[first:first + 19] + NATIVE[:31], [key] + NATIVE[:19])
        for first in range(0, len(NEEDED), 19)
        for key in KEYS
    ])

    enough = [
        chosen
        for count in range(11)
        for chosen in itertools.combinations(range(10), count)
        if all(any(KEYS[at] in keys for at in chosen) for keys in keys_of.values())
    ]
    fewest = sum(
        min(sum(sizes[first + at] for at in chosen) for chosen in enough)
        for first in range(0, len(FALLBACKS), 10)
    )

    audience = [
        {"browser": browser, "version": str(version), "visitors": 1}
        for browser in BROWSERS
        for version in range(1, 6)
    ]
    began = time.monotonic()
    status, report = call("POST", "/reports", {"components": COMPONENTS, "audience": audience})
    print(f"50 families of ten: {time.monotonic() - began:.1f} s")
    assert status == 200 and report["visitors"]["degraded"] == 1000, status
    assert (report["shipment"]["bytes"], report["shipment"]["is_smallest"]) == (fewest, True)


run(check_families)
