#!/usr/bin/env python3
"""Asks for budgets on libraries with a shim for each of 80 features, six bundles and 320 versions.
The search can't rule out every shipment there, but it has to serve 95% as many as the best."""
import statistics
import sys

from built_server import ask, run
from full_size import COMPONENTS, FEATURES, fill_fallbacks, fill_records, rng

BROWSERS, VERSIONS = range(8), range(1, 41)


def record(arrivals, shims, bundles):
    """`arrivals` has each browser's first version with each feature, and `shims` each feature's
    size. A bundle is a size and the positions of its features."""
    fill_records(
        versions=((f"b{browser}", version) for browser in BROWSERS for version in VERSIONS),
        needs=((COMPONENTS[0], feature) for feature in FEATURES[:80]),
        support=(
            (feature, f"b{browser}", version, "supported")
            for browser in BROWSERS
            for feature, version in zip(FEATURES, arrivals[browser])
        ),
    )
    fill_fallbacks(
        [([name], []) for name in FEATURES[:80]] + [([FEATURES[at] for at in some], []) for _, some in bundles],
        sizes=shims + [size for size, _ in bundles],
    )


def check_budget(visitors, max_bytes, best, times):
    """`visitors` has those on each version of each browser."""
    audience = [
        {"browser": f"b{browser}", "version": str(version), "visitors": count}
        for browser in BROWSERS
        for version, count in zip(VERSIONS, visitors[browser])
    ]
    report = ask({"components": COMPONENTS[:1], "audience": audience, "max_bytes": max_bytes})
    times.append(report.seconds)

    served = report["visitors"]["degraded"]
    assert 0.95 * best <= served <= best, (max_bytes, served, best)
    assert served == best or not report["budget"]["serves_most"]
    return report


def check_times(title, times):
    # It should take about a second at most, and this allows for a slower machine.
    print(f"{title}: {statistics.median(times):.2f} s, and at most {max(times):.2f} s")
    assert max(times) < 3


def check_known_library():
    record(
        [[min(40, 1 + (11 * i * j + i * i) % 41) for i in range(1, 81)] for j in range(1, 9)],
        [2000 + 50 * i for i in range(1, 81)],
        [(25_000, range(first, first + 8)) for first in range(0, 48, 8)],
    )

    times, even, squares = [], [[100] * 40] * 8, [[version**2 for version in VERSIONS]] * 8
    report = check_budget(even, 120_000, 2900, times)
    assert (report["visitors"]["degraded"], report["shipment"]["bytes"]) == (2900, 119_800)
    for thousands, best in [
        (130, 3100), (150, 3600), (170, 4500), (190, 5600), (200, 5900), (220, 6900), (240, 7900)
    ]:
        check_budget(even, 1000 * thousands, best, times)
    for thousands, best in [(150, 44_023), (180, 55_393), (210, 69_166)]:
        check_budget(squares, 1000 * thousands, best, times)
    check_times("a known library", times)


def most_served(arrivals, shims, bundles, visitors, max_bytes):
    """A shipment that serves a version serves the later ones too. So this tries each oldest version
    of each browser, but for those that can't beat the best so far. Each bundle has to be for its
    own eight features, which are one byte of a set of them."""
    sizes = [
        [sum(shims[first + bit] for bit in range(8) if byte >> bit & 1) for byte in range(256)]
        for first in range(0, 80, 8)
    ]
    for size, some in bundles:
        sizes[some[0] // 8] = [min(size, other) for other in sizes[some[0] // 8]]

    def fits(features):
        return sum(map(list.__getitem__, sizes, features.to_bytes(10, "little"))) <= max_bytes

    def ways_to_serve(browser):
        """The features to provide, and the visitors whom that serves, from the fewest to the most."""
        ways, served = {0: 0}, 0
        for version in reversed(VERSIONS):
            lacking = sum(1 << at for at, first in enumerate(arrivals[browser]) if first > version)
            served += visitors[browser][version - 1] if lacking else 0
            ways[lacking] = served
        return list(ways.items())

    def visit(browsers, provided, served, passed_over, best):
        # If an older version that was passed over is served anyway, that's been tried already.
        if any(not features & ~provided for features in passed_over):
            return best
        if not browsers:
            return max(served, best)

        browsers = [list(ways) for ways in browsers]
        for ways in browsers:
            while not fits(ways[-1][0] | provided):
                ways.pop()
        *others, ways = sorted(browsers, key=lambda ways: ways[-1][1])
        most_elsewhere, older = served + sum(other[-1][1] for other in others), []
        for features, count in reversed(ways):
            if most_elsewhere + count > best:
                best = visit(others, provided | features, served + count, passed_over + older, best)
            older = [features]
        return best

    return visit([ways_to_serve(browser) for browser in BROWSERS], 0, 0, [], 0)


def draw_library(number):
    """Features arrive in any order, or in roughly one. A bundle may cost more than its shims."""
    spread = [40, 40, 30][number % 3]
    earliest = [rng.randint(1, 41 - spread) for _ in range(80)]
    arrivals = [[first + rng.randrange(spread) for first in earliest] for _ in BROWSERS]
    shims = [rng.randrange(500, 9500) for _ in range(80)]
    bundles = [
        (int(sum(shims[first:first + 8]) * rng.uniform(0.5, 1.2)), range(first, first + 8))
        for first in range(0, 48, 8)
    ]
    count = [
        lambda _: 100,
        lambda version: version**2,
        lambda version: (41 - version) ** 2,
        lambda _: rng.randint(1, 1000),
        lambda _: int(100 * rng.paretovariate(1)),
    ][number % 5]
    return arrivals, shims, bundles, [[count(version) for version in VERSIONS] for _ in BROWSERS]


def check_drawn_libraries(count):
    times, shares = [], []
    for number in range(count):
        arrivals, shims, bundles, visitors = draw_library(number)
        record(arrivals, shims, bundles)
        for percent in [rng.randrange(15, 50), rng.randrange(50, 65), rng.randrange(65, 80)]:
            max_bytes = sum(shims) * percent // 100
            best = most_served(arrivals, shims, bundles, visitors, max_bytes)
            shares.append(check_budget(visitors, max_bytes, best, times)["visitors"]["degraded"] / best)

    print(f"{shares.count(1)} of {len(shares)} served the most, and the worst {min(shares):.1%} of that")
    check_times("drawn libraries", times)


# An argument gives the number of libraries to draw.
run(check_known_library, lambda: check_drawn_libraries(int(sys.argv[1]) if sys.argv[1:] else 5))
