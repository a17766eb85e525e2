#!/usr/bin/env python3
"""Asks for reports where already loaded fallbacks wait in chains, behind a few to choose from."""
import itertools

from built_server import ask, fill, run, shipped_in
from full_size import MANY_BROWSERS, MOST_NEEDED, MOST_PROVIDED, fill_fallbacks, groups, rng

AUDIENCE = groups(MANY_BROWSERS, 5, lambda _: 1)

# A link provides an `a`, and needs another and the gate. This many `c`s take it to the limits.
PROVIDED, NEEDED = MOST_PROVIDED - 1, MOST_NEEDED - 2


def record(fallbacks, needs, natives):
    """`fallbacks` has what each one provides and needs, by name, and each is 1,000 bytes. `natives`
    has the features of each group in the audience. A version has all that an earlier one has."""
    features = {feature for provides, wanted in fallbacks.values() for feature in provides + wanted + needs}
    first = {}
    for group, native in zip(AUDIENCE, natives):
        for feature in features.intersection(native):
            first.setdefault((feature, group["browser"]), group["version"])

    fill("feature", ((feature, "") for feature in features))
    fill("browser_version", ((group["browser"], group["version"]) for group in AUDIENCE))
    fill("support", ((*key, version, "supported") for key, version in first.items()))
    fill("component", [["page"]])
    fill("component_need", (("page", need) for need in needs))
    fill_fallbacks(fallbacks.values(), sizes=[1000] * len(fallbacks), names=fallbacks)


def check_in_time(title, already_loaded, **budget):
    report = ask({"components": ["page"], "audience": AUDIENCE, "already_loaded": already_loaded, **budget}, title)

    # It should take about 10 seconds at most, and this allows for a slower machine.
    assert report.seconds < 18
    return report


def numbered(letter, first, last):
    return [f"{letter}{n:03}" for n in range(max(first, 0), last + 1)]


def latest(count, letter, last):
    return numbered(letter, last - count + 1, last)


def record_chain(starters, length):
    """Each starter opens the gate if the browser has its key. The `a`s list the links backward, and
    versions join the chain at many points. Returns the links' names."""
    links = {
        f"link{i}": ([f"a{i - 1:03}"] + latest(PROVIDED, "c", i), ["gate", f"a{i:03}"] + latest(NEEDED, "c", i - 1))
        for i in range(1, length + 1)
    }
    keys = itertools.cycle(itertools.combinations(range(starters), 3))
    keys_of = [[f"key{k}" for k in next(keys)] for _ in MANY_BROWSERS]
    record(
        {f"starter{k}": (["gate"], [f"key{k}"]) for k in range(starters)} | links,
        ["a000", f"c{length:03}"],
        [keys_of[n // 5] + numbered("a", 0, length) + numbered("c", 0, n % 65) for n in range(1000)],
    )
    return list(links)


def check_long_chain():
    links = record_chain(10, 490)
    report = check_in_time("a long chain", links)
    assert (report["visitors"]["degraded"], report["shipment"]["bytes"]) == (1000, 8000)
    for line in report["audience"]:
        assert len(line["load"]) == 1 and line["run_order"][0] == line["load"][0]

    assert check_in_time("and a budget", links, max_bytes=6000)["visitors"]["degraded"] >= 960


def check_short_chain():
    budget = check_in_time("a short chain", record_chain(12, 100), max_bytes=4000)["budget"]
    assert budget["left_out"] == 180 or (budget["left_out"] > 180 and not budget["serves_most"])


def check_drawn(family_count, starters, length, idle=0):
    """Each family is a chain like those, with drawn keys, which some of the browsers need. With 20
    waiting in each or fewer, the promises on small families and on twelve fallbacks have to hold.
    There are also `idle` already loaded ones, which need the first chain for what every version has."""
    families, step = range(family_count), max(1, 45 // (family_count * length))
    fallbacks = {
        f"starter{f}-{k}": ([f"gate{f}"], [f"key{k}"]) for f in families for k in range(starters)
    }
    links = {
        f"link{f}-{i}": (
            [f"a{f}-{i - 1:03}"] + latest(PROVIDED, f"c{f}-", step * i),
            [f"gate{f}", f"a{f}-{i:03}"] + latest(NEEDED, f"c{f}-", step * (i - 1)),
        )
        for f in families
        for i in range(1, length + 1)
    }
    for n in range(idle):
        links[f"idle{n}"] = (["common"], [f"c0-{step * i:03}" for i in range(1, 21)])
    keys_of = [rng.sample(range(starters), min(starters, 3)) for _ in MANY_BROWSERS]
    needed_by = [rng.sample(families, min(family_count, 3) if starters == 1 else family_count) for _ in MANY_BROWSERS]

    def native(n):
        features = ["common"] + [f"key{k}" for k in keys_of[n // 5]]
        for f in families:
            features += numbered(f"a{f}-", 0, length)
            features += numbered(f"c{f}-", 0, step * (n % min(length, 65) if f in needed_by[n // 5] else length))
        return features

    needs = [need for f in families for need in [f"a{f}-000", f"c{f}-{step * length:03}"]]
    record(fallbacks | links, needs + ["common"], map(native, range(1000)))

    def served_by(shipped):
        return 5 * sum(
            all(any(f"starter{f}-{k}" in shipped for k in keys) for f in needed)
            for keys, needed in zip(keys_of, needed_by)
        )

    title = f"{family_count} of {starters} starters, {length} links and {idle} idle"
    report = check_in_time(title, list(links))
    assert report["visitors"]["degraded"] == 1000
    assert report["shipment"]["is_smallest"] or starters > 10 or length > 20

    count = report["shipment"]["bytes"] // 1500
    report = check_in_time("and a budget", list(links), max_bytes=1000 * count)
    served, is_best = report["visitors"]["degraded"], report["budget"]["serves_most"]
    assert served == served_by(shipped_in(report))
    if len(fallbacks) <= 12:
        assert is_best or length > 20
        assert not is_best or served == max(map(served_by, itertools.combinations(fallbacks, count)))


def check_shapes():
    for shape in [
        (1, 12, 20), (1, 12, 20, 468), (12, 1, 20), (16, 10, 20), (15, 10, 21), (4, 10, 100), (2, 6, 240)
    ]:
        check_drawn(*shape)


run(check_short_chain, check_long_chain, check_shapes)
