#!/usr/bin/env python3
"""Asks for reports with a budget: on an ordinary library, and the slowest and widest that there are."""
import statistics
import time

from built_server import ask, run
from full_size import (
    COMPONENTS, FEATURES, MANY_BROWSERS, MANY_VERSIONS, MOST_NEEDED, MOST_PROVIDED, QUESTION,
    about_many_browsers, chain, fill_fallbacks, fill_records, groups, one_for_each, rising_support, rng,
    support_in_many, versions_of,
)


def kept_by_the_simple_method(usual, max_bytes):
    sizes = {fallback["name"]: fallback["bytes"] for fallback in usual["shipment"]["fallbacks"]}
    kept, visitors = set(), 0
    for line in sorted(usual["audience"], key=lambda line: -line["visitors"]):
        if "load" in line and sum(sizes[name] for name in kept.union(line["load"])) <= max_bytes:
            kept.update(line["load"])
            visitors += line["visitors"]
    return visitors


def check_against_usual(report, usual, max_bytes):
    served = report["visitors"]["degraded"]
    assert served + report["budget"]["left_out"] == usual["visitors"]["degraded"]
    assert served >= kept_by_the_simple_method(usual, max_bytes)


def check_a_byte_less(question, title):
    usual = ask(question)
    max_bytes = usual["shipment"]["bytes"] - 1
    report = ask({**question, "max_bytes": max_bytes}, title)
    check_against_usual(report, usual, max_bytes)
    assert report["visitors"]["degraded"] > 0


def check_slowest():
    """One long chain, of which each version needs a different length."""
    fill_records(support=rising_support())
    fill_fallbacks(chain())
    check_a_byte_less(QUESTION, "one long chain")


def check_widest():
    """Every line loads nearly every fallback, and only one browser has to be left out."""
    fill_records(MANY_VERSIONS, support=support_in_many(lambda at, browser: at >= 480 or (at == 0 and browser > 0)))
    fill_fallbacks(one_for_each(FEATURES[:480], native=FEATURES[480:]))
    check_a_byte_less(about_many_browsers(), "200 browsers")


def check_twelve():
    """Twelve fallbacks are searched however long that takes. Each browser needs a few of them."""
    needed = [rng.sample(range(12), rng.randint(1, 4)) for _ in MANY_BROWSERS]
    fill_records(MANY_VERSIONS, support=support_in_many(lambda at, browser: at // MOST_PROVIDED not in needed[browser]))
    sizes = fill_fallbacks([
        (FEATURES[n * MOST_PROVIDED:][:MOST_PROVIDED], FEATURES[-MOST_NEEDED:]) for n in range(12)
    ])
    scores = [
        (5 * sum(all(subset >> at & 1 for at in some) for some in needed),
         -sum(size for at, size in enumerate(sizes) if subset >> at & 1))
        for subset in range(1 << 12)
    ]

    question, max_bytes = about_many_browsers(visitors=1), sum(sizes) * 2 // 3
    usual = ask(question)
    report = ask({**question, "max_bytes": max_bytes}, "twelve fallbacks")
    check_against_usual(report, usual, max_bytes)
    assert report["budget"]["serves_most"] and report["shipment"]["is_smallest"]
    best = max(score for score in scores if -score[1] <= max_bytes)
    assert (report["visitors"]["degraded"], -report["shipment"]["bytes"]) == best


def check_library():
    """48 features with a shim each and six bundles, for five browsers that gain them over time."""
    features, browsers = FEATURES[:48], [f"b{j}" for j in range(1, 6)]
    fill_records(
        versions_of(browsers, 40),
        needs=((COMPONENTS[0], feature) for feature in features),
        support=(
            (feature, browser, 1 + i // 2 + i * (j + 1) % 11, "supported")
            for i, feature in enumerate(features, 1)
            for j, browser in enumerate(browsers, 1)
        ),
    )
    shims = [([name], [features[i // 3 - 1]] if i % 3 == 0 else []) for i, name in enumerate(features, 1)]
    fill_fallbacks(
        shims + [(features[n:n + 8], []) for n in range(0, 48, 8)],
        sizes=[500 + 379 * i * i % 9000 for i in range(1, 49)] + [25_000] * 6,
    )

    times = []
    for visitors in [lambda version: 2 ** (version // 2), lambda _: 100, lambda _: rng.randint(1, 1000)]:
        question = {"components": COMPONENTS, "audience": groups(browsers, 40, visitors)}
        usual = ask(question)
        for max_bytes in range(0, 150_000, 10_000):
            # This limit is on an adopter's whole wait, which includes the database's part.
            report = ask({**question, "max_bytes": max_bytes}, clock=time.monotonic)
            check_against_usual(report, usual, max_bytes)
            assert report["budget"]["serves_most"] and report["shipment"]["is_smallest"]
            times.append(report.seconds)

    # The other scripts run beside this one, and could hold up any single request.
    print(f"a library: {statistics.median(times):.2f} s, and at most {max(times):.2f} s")
    assert statistics.median(times) < 1


run(check_widest, check_twelve, check_slowest, check_library)
