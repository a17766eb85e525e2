#!/usr/bin/env python3
"""Asks for the reports that take the most memory, where each line has to hold every feature."""
from full_size import COMPONENTS, FALLBACKS, FEATURES, bundles, call, fill, fill_fallbacks, report_with, run


def record_everywhere(status_of):
    fill("support", (
        (feature, f"browser-{browser}", version, status_of(feature))
        for feature in FEATURES
        for browser in range(10)
        for version in range(1, 21)
    ))


def check_nothing_native():
    record_everywhere(lambda _: "broken")
    report = report_with("every feature blocks", bundles())
    assert all(line["blocked_by"] == FEATURES for line in report["audience"])

    pairs = [(FEATURES[n:n + 2], []) for n in range(0, 1000, 2)]
    report = report_with("every fallback loads", pairs)
    assert all(len(line["load"]) == len(FALLBACKS) for line in report["audience"])


def check_nearly_all_native():
    record_everywhere(lambda feature: "broken" if feature == FEATURES[0] else "supported")
    report = report_with("all but one native", bundles(needing=FEATURES[1:]))
    assert report["visitors"]["degraded"] == 10**15
    assert len(report["shipment"]["fallbacks"]) == 1


def check_many_browsers():
    browsers = [f"browser-{n:056}" for n in range(200)]
    fill("browser_version", ((browser, version) for browser in browsers for version in range(1, 51)))
    fill("support", (
        (feature, browser, 1, "broken" if feature == FEATURES[0] else "supported")
        for feature in FEATURES
        for browser in browsers
    ))
    fill_fallbacks(bundles(needing=FEATURES[1:]))
    audience = [
        {"browser": browser, "version": str(version), "visitors": 1}
        for browser in browsers
        for version in range(1, 6)
    ]
    status, report = call("POST", "/reports", {"components": COMPONENTS, "audience": audience})
    assert status == 200, (status, report)
    assert report["visitors"]["degraded"] == 1000


run(check_nothing_native, check_nearly_all_native, check_many_browsers)
