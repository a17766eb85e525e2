#!/usr/bin/env python3
"""Asks for reports where the site's own fallbacks wait in chains, behind a few to choose from."""
import itertools
import time

from full_size import call, fill, run

BROWSERS = [f"browser-{n}" for n in range(200)]
AUDIENCE = [
    {"browser": browser, "version": str(version), "visitors": 1}
    for browser in BROWSERS
    for version in range(1, 6)
]


def record(fallbacks, needs, natives):
    """`fallbacks` has what each one provides and needs, by name, and each is 1,000 bytes. `natives`
    has the features of each group in the audience. A version has all that an earlier one has."""
    features = {feature for provides, wanted in fallbacks.values() for feature in provides + wanted}
    first = {}
    for group, native in zip(AUDIENCE, natives):
        for feature in features.intersection(native):
            first.setdefault((feature, group["browser"]), group["version"])

    fill("feature", ((feature, "") for feature in features))
    fill("browser_version", ((group["browser"], group["version"]) for group in AUDIENCE))
    fill("support", ((*key, version, "supported") for key, version in first.items()))
    fill("component", [["page"]])
    fill("component_need", (("page", need) for need in needs))
    fill("fallback", ((name, 1000) for name in fallbacks))
    fill("fallback_link", (
        (name, relation, feature)
        for name, (provides, wanted) in fallbacks.items()
        for relation, some in [("provides", provides), ("needs", wanted)]
        for feature in some
    ))


def ask(title, already_loaded, **budget):
    question = {"components": ["page"], "audience": AUDIENCE, "already_loaded": already_loaded, **budget}
    began = time.monotonic()
    status, report = call("POST", "/reports", question)
    seconds = time.monotonic() - began
    assert status == 200, (title, status, report)
    print(f"{title}: {seconds:.1f} s, {report['shipment']['bytes']} bytes, {report.get('budget')}")

    # It should take about 10 seconds at most, but the other scripts run beside this one.
    assert seconds < 25
    assert report["shipment"]["bytes"] <= budget.get("max_bytes", 10**12)
    return report


def numbered(letter, first, last):
    return [f"{letter}{n:03}" for n in range(max(first, 0), last + 1)]


def record_chain(starters, length):
    """Each starter opens the gate if the browser has its key. The `a`s list the links backward, and
    versions join the chain at many points. Returns the links' names."""
    links = {
        f"link{i}": ([f"a{i - 1:03}"] + numbered("c", i - 48, i), ["gate", f"a{i:03}"] + numbered("c", i - 18, i - 1))
        for i in range(1, length + 1)
    }
    keys = itertools.cycle(itertools.combinations(range(starters), 3))
    keys_of = [[f"key{k}" for k in next(keys)] for _ in BROWSERS]
    record(
        {f"starter{k}": (["gate"], [f"key{k}"]) for k in range(starters)} | links,
        ["a000", f"c{length:03}"],
        [keys_of[n // 5] + numbered("a", 0, length) + numbered("c", 0, n % 65) for n in range(1000)],
    )
    return list(links)


def check_long_chain():
    links = record_chain(10, 490)
    report = ask("a long chain", links)
    assert (report["visitors"]["degraded"], report["shipment"]["bytes"]) == (1000, 8000)
    for line in report["audience"]:
        assert len(line["load"]) == 1 and line["run_order"][0] == line["load"][0]

    assert ask("and a budget", links, max_bytes=6000)["visitors"]["degraded"] >= 960


def check_short_chain():
    budget = ask("a short chain", record_chain(12, 100), max_bytes=4000)["budget"]
    assert budget["left_out"] == 180 or (budget["left_out"] > 180 and not budget["serves_most"])


run(check_short_chain, check_long_chain)
