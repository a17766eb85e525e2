#!/usr/bin/env python3
"""Fills every quota, and asks the built server for the largest reports that the limits allow."""
from full_size import AUDIENCE, COMPONENTS, FALLBACKS, FEATURES, bundles, call, fill, report_with, run


def check_reports():
    report = report_with("no fallbacks", [])
    assert len(report["blockers"]) == len(FEATURES)

    assert report_with("overlapping bundles", bundles())["visitors"]["degraded"] > 0

    chain = [(FEATURES[n:n + 2], FEATURES[max(n - 20, 0):n]) for n in range(0, 1000, 2)]
    assert report_with("one long chain", chain[::-1])["visitors"]["degraded"] == 10**15

    # Each link of this chain can be crossed either way, so no one order suits every version.
    groups = [FEATURES[n:n + 4] for n in range(0, 1000, 4)]
    circles = [(groups[n], groups[n - 1]) for n in range(250)]
    circles += [(needs, provides) for provides, needs in circles]
    assert report_with("circles", circles)["visitors"]["degraded"] > 0


def check_cumulative_bundles():
    """Each bundle needs what the ones before it add, and has a copy of that too."""
    fill("support", ((name, f"browser-{n}", 1, "missing") for name in FEATURES for n in range(10)))
    links = [(FEATURES[max(n - 48, 0):n + 2], FEATURES[max(n - 20, 0):n]) for n in range(0, 1000, 2)]
    assert report_with("cumulative bundles", links)["visitors"]["degraded"] == 10**15


def check_limits():
    script = {"bytes": 10**9, "provides": FEATURES[:50], "needs": FEATURES[-20:]}
    support = f"/features/{FEATURES[0]}/support"
    for path, body in [
        ("/features/one-more", {}),
        ("/browsers/one-more/versions/1", None),
        ("/fallbacks/one-more", script),
        (f"{support}/browser-0/1000", {"status": "broken"}),
    ]:
        status, reply = call("PUT", path, body)
        assert (status, reply["code"]) == (409, "quota_exceeded"), (path, status, reply)

    assert call("PUT", f"/fallbacks/{FALLBACKS[0]}", script)[0] == 200
    assert call("PUT", f"/components/{COMPONENTS[0]}", {"needs": FEATURES[:200]})[0] == 200
    for path, size in [
        ("/features", 100), ("/components", 100), ("/fallbacks", 100), ("/browsers", 10), (support, 200)
    ]:
        assert len(call("GET", path)[1]["items"]) == size, path

    too_many = {"components": COMPONENTS, "audience": AUDIENCE + AUDIENCE[:1]}
    assert call("POST", "/reports", too_many)[0] == 400


run(check_reports, check_limits, check_cumulative_bundles)
