#!/usr/bin/env python3
"""Fills every quota, and asks the built server for the largest reports that the limits allow."""
from built_server import ask, call, run
from full_size import (
    BROWSERS, COMPONENTS, FALLBACKS, FEATURES, MOST_NEEDED, MOST_PROVIDED, QUESTION, bundles, chain,
    fill_fallbacks, fill_records,
)


def check_reports():
    fill_records()
    assert len(ask(QUESTION, "no fallbacks")["blockers"]) == len(FEATURES)

    fill_fallbacks(bundles())
    assert ask(QUESTION, "overlapping bundles")["visitors"]["degraded"] > 0

    fill_fallbacks(chain(provided=2)[::-1])
    assert ask(QUESTION, "one long chain")["visitors"]["degraded"] == 10**15

    # Each link of this chain can be crossed either way, so no one order suits every version.
    groups = [FEATURES[n:n + 4] for n in range(0, 1000, 4)]
    circles = [(groups[n], groups[n - 1]) for n in range(250)]
    circles += [(needs, provides) for provides, needs in circles]
    fill_fallbacks(circles)
    assert ask(QUESTION, "circles")["visitors"]["degraded"] > 0


def check_cumulative_bundles():
    """Each bundle needs what the ones before it add, and has a copy of that too."""
    fill_records(support=((name, browser, 1, "missing") for name in FEATURES for browser in BROWSERS))
    fill_fallbacks(chain())
    assert ask(QUESTION, "cumulative bundles")["visitors"]["degraded"] == 10**15


def check_limits():
    fill_records()
    fill_fallbacks(chain(), sizes=[1000] * len(FALLBACKS))
    script = {"bytes": 10**9, "provides": FEATURES[:MOST_PROVIDED], "needs": FEATURES[-MOST_NEEDED:]}
    support = f"/features/{FEATURES[0]}/support"
    for path, body in [
        ("/features/one-more", {}),
        ("/browsers/one-more/versions/1", None),
        ("/fallbacks/one-more", script),
        (f"{support}/browser-0/1000", {"status": "broken"}),
    ]:
        status, reply = call("PUT", path, body)
        assert (status, reply["code"]) == (409, "quota_exceeded"), (path, status, reply)

    assert call("PUT", f"/fallbacks/{FALLBACKS[0]}", script)[0] == 200
    assert call("PUT", f"/components/{COMPONENTS[0]}", {"needs": FEATURES[:200]})[0] == 200
    for path, size in [
        ("/features", 100), ("/components", 100), ("/fallbacks", 100), ("/browsers", 10), (support, 200)
    ]:
        assert len(call("GET", path)[1]["items"]) == size, path

    too_many = {**QUESTION, "audience": QUESTION["audience"] + QUESTION["audience"][:1]}
    assert call("POST", "/reports", too_many)[0] == 400


run(check_reports, check_limits, check_cumulative_bundles)
