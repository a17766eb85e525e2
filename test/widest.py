#!/usr/bin/env python3
"""Asks for the reports that take the most memory, where each line has to hold every feature."""
from built_server import ask, fill, run
from full_size import (
    BROWSERS, FALLBACKS, FEATURES, MANY_VERSIONS, MOST_NEEDED, QUESTION, about_many_browsers, bundles,
    fill_fallbacks, fill_records, one_for_each, support_in_many, versions_of,
)


def record_everywhere(status_of):
    fill_records(support=(
        (feature, browser, version, status_of(feature))
        for feature in FEATURES
        for browser, version in versions_of(BROWSERS, 20)
    ))


def check_nothing_native():
    record_everywhere(lambda _: "broken")
    fill_fallbacks(bundles())
    report = ask(QUESTION, "every feature blocks")
    assert all(line["blocked_by"] == FEATURES for line in report["audience"])

    fill_fallbacks([(FEATURES[n:n + 2], []) for n in range(0, 1000, 2)])
    report = ask(QUESTION, "every fallback loads")
    assert all(len(line["load"]) == len(FALLBACKS) for line in report["audience"])


def check_nearly_all_native():
    record_everywhere(lambda feature: "broken" if feature == FEATURES[0] else "supported")
    fill_fallbacks(bundles(needing=FEATURES[1:]))
    report = ask(QUESTION, "all but one native")
    assert report["visitors"]["degraded"] == 10**15
    assert len(report["shipment"]["fallbacks"]) == 1


def expect_in_every_browser(outcome, lacking, links):
    fill("support", support_in_many(lambda at, _: at >= lacking))
    fill_fallbacks(links)
    assert ask(about_many_browsers(visitors=1), f"{lacking} lacking")["visitors"][outcome] == 1000


def check_many_browsers():
    """The records take the most memory when each is the only one of its feature in its browser.
    What's added to that depends on how many features are native, and on what the lines list."""
    fill_records(MANY_VERSIONS, support=[])
    expect_in_every_browser("degraded", 1, bundles(needing=FEATURES[1:]))
    for lacking in [100, 480]:
        expect_in_every_browser("degraded", lacking, one_for_each(FEATURES[:lacking], native=FEATURES[lacking:]))
    expect_in_every_browser("unsupported", 1000, bundles())


def check_run_orders():
    """Every line has nearly every fallback twice, in its load and in its run_order. A budget
    that leaves out one browser keeps two copies of those."""
    fill_records(MANY_VERSIONS, support=support_in_many(lambda at, browser: at >= 500 or (at == 0 and browser > 0)))
    links = one_for_each(FEATURES[:499], native=FEATURES[500:])
    sizes = fill_fallbacks(links + [([FEATURES[499]], FEATURES[:MOST_NEEDED])])
    question = {**about_many_browsers(), "already_loaded": FALLBACKS[-1:], "max_bytes": sum(sizes[:-1]) - 1}
    report = ask(question, "the longest run_orders")
    assert all(len(line["run_order"]) == len(FALLBACKS) - 1 for line in report["audience"][5:])


run(check_nothing_native, check_nearly_all_native, check_many_browsers, check_run_orders)
