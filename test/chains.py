#!/usr/bin/env python3
"""Asks for full-size reports on long chains of fallbacks, in drawn shapes. Each has to be made."""
from built_server import ask, fill, run
from full_size import (
    BROWSERS, FEATURES, MOST_NEEDED, MOST_PROVIDED, QUESTION, chain, fill_fallbacks, fill_records, rng,
)


def one_way(features):
    return chain(features, provided=rng.randint(32, MOST_PROVIDED), needed=rng.randint(10, MOST_NEEDED))


def both_ways(features):
    """Each link needs one feature from the link before it, and one from the link after it."""
    def neighbors(n):
        return features[max(n - 2, 0):n][:1] + features[n + 3:n + 4]

    return [(features[n:n + 2], neighbors(n)) for n in range(0, len(features), 2)]


def record(features, has):
    """`has` says whether a browser's version has the feature at a position."""
    def changes(at, browser):
        last = None
        for version in range(1, 101):
            status = "supported" if has(at, browser, version) else "missing"
            if status != last:
                yield version, status
            last = status

    fill("support", (
        (feature, BROWSERS[browser], version, status)
        for at, feature in enumerate(features)
        for browser in range(len(BROWSERS))
        for version, status in changes(at, browser)
    ))


def nothing(at, browser, version):
    return False


def more_with_each_version(at, browser, version):
    return at < (9 - browser) * 100 + version - 1


def one_direction(at, browser, version):
    return at % 2 == browser % 2


def check_chains():
    fill_records(support=[])
    for shape, has in [(one_way, nothing), (one_way, more_with_each_version), (both_ways, one_direction)]:
        for is_shuffled in [False, True]:
            features = rng.sample(FEATURES, len(FEATURES)) if is_shuffled else FEATURES
            links = shape(features)
            if is_shuffled:
                rng.shuffle(links)

            record(features, has)
            fill_fallbacks(links)
            report = ask(QUESTION, f"{shape.__name__}, {has.__name__}, shuffled: {is_shuffled}")
            assert report["visitors"]["degraded"] == 10**15


run(check_chains)
