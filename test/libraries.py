#!/usr/bin/env python3
"""Asks for budgets on libraries with a shim for each of 80 features, six bundles and 320 versions.
The search can't rule out every shipment there, but it has to serve 95% as many as the best."""
import statistics
import time

from full_size import COMPONENTS, FEATURES, call, fill, fill_fallbacks, run

BROWSERS, VERSIONS = range(8), range(1, 41)


def record(arrivals, shims, bundles):
    """`arrivals` has each browser's first version with each feature, and `shims` each feature's
    size. A bundle is a size and the positions of its features."""
    fill("browser_version", ((f"b{browser}", version) for browser in BROWSERS for version in VERSIONS))
    fill("component_need", ((COMPONENTS[0], feature) for feature in FEATURES[:80]))
    fill("support", (
        (feature, f"b{browser}", version, "supported")
        for browser in BROWSERS
        for feature, version in zip(FEATURES, arrivals[browser])
    ))
    fill_fallbacks(
        [([name], []) for name in FEATURES[:80]] + [([FEATURES[at] for at in some], []) for _, some in bundles],
        sizes=shims + [size for size, _ in bundles],
    )


def ask(visitors, max_bytes, best, times):
    """`visitors` has those on each version of each browser."""
    audience = [
        {"browser": f"b{browser}", "version": str(version), "visitors": count}
        for browser in BROWSERS
        for version, count in zip(VERSIONS, visitors[browser])
    ]
    question = {"components": COMPONENTS[:1], "audience": audience, "max_bytes": max_bytes}
    began = time.monotonic()
    status, report = call("POST", "/reports", question)
    times.append(time.monotonic() - began)
    assert status == 200, (status, report)

    served = report["visitors"]["degraded"]
    assert report["shipment"]["bytes"] <= max_bytes
    assert 0.95 * best <= served <= best, (max_bytes, served, best)
    assert served == best or not report["budget"]["serves_most"]
    return report


def check_times(title, times):
    # The other scripts run beside this one, and could hold up any single request.
    print(f"{title}: {statistics.median(times):.2f} s, and at most {max(times):.2f} s")
    assert statistics.median(times) < 3


def check_known_library():
    record(
        [[min(40, 1 + (11 * i * j + i * i) % 41) for i in range(1, 81)] for j in range(1, 9)],
        [2000 + 50 * i for i in range(1, 81)],
        [(25_000, range(first, first + 8)) for first in range(0, 48, 8)],
    )

    times, even, squares = [], [[100] * 40] * 8, [[version**2 for version in VERSIONS]] * 8
    report = ask(even, 120_000, 2900, times)
    assert (report["visitors"]["degraded"], report["shipment"]["bytes"]) == (2900, 119_800)
    for thousands, best in [
        (130, 3100), (150, 3600), (170, 4500), (190, 5600), (200, 5900), (220, 6900), (240, 7900)
    ]:
        ask(even, 1000 * thousands, best, times)
    for thousands, best in [(150, 44_023), (180, 55_393), (210, 69_166)]:
        ask(squares, 1000 * thousands, best, times)
    check_times("a known library", times)


run(check_known_library)
