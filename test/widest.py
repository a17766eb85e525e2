#!/usr/bin/env python3
"""Asks for the reports that take the most memory, where each line has to hold every feature."""
from full_size import (
    COMPONENTS, FALLBACKS, FEATURES, bundles, call, fill, fill_fallbacks, report_having, report_with,
    rng, run,
)

BROWSERS = [f"browser-{n:056}" for n in range(200)]


def record_everywhere(status_of):
    fill("support", (
        (feature, f"browser-{browser}", version, status_of(feature))
        for feature in FEATURES
        for browser in range(10)
        for version in range(1, 21)
    ))


def check_nothing_native():
    record_everywhere(lambda _: "broken")
    report = report_with("every feature blocks", bundles())
    assert all(line["blocked_by"] == FEATURES for line in report["audience"])

    pairs = [(FEATURES[n:n + 2], []) for n in range(0, 1000, 2)]
    report = report_with("every fallback loads", pairs)
    assert all(len(line["load"]) == len(FALLBACKS) for line in report["audience"])


def check_nearly_all_native():
    record_everywhere(lambda feature: "broken" if feature == FEATURES[0] else "supported")
    report = report_with("all but one native", bundles(needing=FEATURES[1:]))
    assert report["visitors"]["degraded"] == 10**15
    assert len(report["shipment"]["fallbacks"]) == 1


def ask_about_every_browser(lacking, links, outcome):
    fill("support", (
        (feature, browser, 1, "broken" if at < lacking else "supported")
        for at, feature in enumerate(FEATURES)
        for browser in BROWSERS
    ))
    fill_fallbacks(links)
    audience = [
        {"browser": browser, "version": str(version), "visitors": 1}
        for browser in BROWSERS
        for version in range(1, 6)
    ]
    status, report = call("POST", "/reports", {"components": COMPONENTS, "audience": audience})
    assert status == 200, (lacking, outcome, status, report)
    assert report["visitors"][outcome] == 1000


def check_many_browsers():
    """The records take the most memory when each is the only one of its feature in its browser.
    What's added to that depends on how many features are native, and on what the lines list."""
    fill("browser_version", ((browser, version) for browser in BROWSERS for version in range(1, 51)))
    ask_about_every_browser(1, bundles(needing=FEATURES[1:]), "degraded")
    for lacking in [100, 480]:
        native = FEATURES[lacking:]
        one_each = [([name] + rng.sample(native, 49), rng.sample(native, 20)) for name in FEATURES[:lacking]]
        ask_about_every_browser(lacking, one_each, "degraded")
    ask_about_every_browser(1000, bundles(), "unsupported")


def check_run_orders():
    """Every line has nearly every fallback twice, in its load and in its run_order. A budget
    that leaves out one browser keeps two copies of those."""
    needed = FEATURES[:499]
    fill("support", (
        (feature, browser, 1, "broken" if at < 500 and (at > 0 or browser == BROWSERS[0]) else "supported")
        for at, feature in enumerate(FEATURES)
        for browser in BROWSERS
    ))
    native = FEATURES[500:]
    links = [([name] + rng.sample(native, 49), rng.sample(native, 20)) for name in needed]
    sizes = fill_fallbacks(links + [([FEATURES[499]], needed[:20])])
    audience = [
        {"browser": browser, "version": str(version), "visitors": 10**12}
        for browser in BROWSERS
        for version in range(1, 6)
    ]
    report = report_having("the longest run_orders", FALLBACKS[-1:], audience, max_bytes=sum(sizes[:-1]) - 1)
    assert all(len(line["run_order"]) == len(FALLBACKS) - 1 for line in report["audience"][5:])


run(check_nothing_native, check_nearly_all_native, check_many_browsers, check_run_orders)
