#!/usr/bin/env python3
"""Asks for full-size reports for a site that already loads hundreds of the fallbacks."""
from built_server import ask, run
from full_size import FALLBACKS, QUESTION, bundles, chain, fill_fallbacks, fill_records, rising_support


def check_whole_list():
    fill_records()
    fill_fallbacks(bundles())
    report = ask({**QUESTION, "already_loaded": FALLBACKS, "max_bytes": 0}, "all 500")
    assert report["visitors"]["degraded"] > 0 and report["budget"]["left_out"] == 0


def check_chain():
    """Every other link is already loaded, so each of those has to wait for a shipped one."""
    fill_records(support=rising_support())
    sizes = fill_fallbacks(chain())
    question = {**QUESTION, "already_loaded": FALLBACKS[1::2]}
    report = ask(question, "half of a chain")
    assert report["shipment"]["bytes"] == sum(sizes[::2])
    assert report["visitors"]["degraded"] == 10**15

    report = ask({**question, "max_bytes": sum(sizes[::2]) - 1}, "and a byte less")
    assert report["visitors"]["degraded"] > 0 and report["budget"]["left_out"] > 0


run(check_whole_list, check_chain)
