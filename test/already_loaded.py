#!/usr/bin/env python3
"""Asks for full-size reports for a site that already loads hundreds of the fallbacks."""
from full_size import FALLBACKS, FEATURES, bundles, fill, fill_fallbacks, report_having, run


def check_whole_list():
    fill_fallbacks(bundles())
    report = report_having("all 500", FALLBACKS, max_bytes=0)
    assert report["visitors"]["degraded"] > 0 and report["budget"]["left_out"] == 0


def check_chain():
    """Every other link is the site's, so each of those has to wait for a shipped one."""
    fill("support", (
        (feature, f"browser-{browser}", min(max(at + 2 - (9 - browser) * 100, 1), 101), "supported")
        for at, feature in enumerate(FEATURES)
        for browser in range(10)
    ))
    links = [(FEATURES[max(n - 48, 0):n + 2], FEATURES[max(n - 20, 0):n]) for n in range(0, 1000, 2)]
    sizes = fill_fallbacks(links)
    report = report_having("half of a chain", FALLBACKS[1::2])
    assert report["shipment"]["bytes"] == sum(sizes[::2])
    assert report["visitors"]["degraded"] == 10**15

    report = report_having("and a byte less", FALLBACKS[1::2], max_bytes=sum(sizes[::2]) - 1)
    assert report["visitors"]["degraded"] > 0 and report["budget"]["left_out"] > 0


run(check_whole_list, check_chain)
