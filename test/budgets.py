#!/usr/bin/env python3
"""Asks for reports with a budget: on an ordinary library, and the slowest and widest that there are."""
import statistics
import time

from full_size import AUDIENCE, COMPONENTS, FEATURES, call, fill, fill_fallbacks, rng, run


def ask(audience, **budget):
    began = time.monotonic()
    status, report = call("POST", "/reports", {"components": COMPONENTS, "audience": audience, **budget})
    assert status == 200, (budget, status, report)
    return report, time.monotonic() - began


def kept_by_the_simple_method(usual, max_bytes):
    sizes = {fallback["name"]: fallback["bytes"] for fallback in usual["shipment"]["fallbacks"]}
    kept, visitors = set(), 0
    for line in sorted(usual["audience"], key=lambda line: -line["visitors"]):
        if "load" in line and sum(sizes[name] for name in kept.union(line["load"])) <= max_bytes:
            kept.update(line["load"])
            visitors += line["visitors"]
    return visitors


def ask_within(max_bytes, audience, usual):
    report, seconds = ask(audience, max_bytes=max_bytes)
    served = report["visitors"]["degraded"]
    assert report["shipment"]["bytes"] <= max_bytes
    assert served + report["budget"]["left_out"] == usual["visitors"]["degraded"]
    assert served >= kept_by_the_simple_method(usual, max_bytes)
    loaded = {name for line in report["audience"] for name in line.get("load", [])}
    assert loaded == {fallback["name"] for fallback in report["shipment"]["fallbacks"]}
    return report, seconds


def ask_for_a_byte_less(title, audience):
    usual, _ = ask(audience)
    report, seconds = ask_within(usual["shipment"]["bytes"] - 1, audience, usual)
    print(f"{title}: {seconds:.1f} s, {report['budget']}")
    assert report["visitors"]["degraded"] > 0


def groups(browsers, versions, visitors):
    return [
        {"browser": browser, "version": str(version), "visitors": visitors(version)}
        for browser in browsers
        for version in range(1, versions + 1)
    ]


def check_slowest():
    """One long chain, of which each version needs a different length."""
    fill("browser_version", ((f"browser-{n}", version) for n in range(10) for version in range(1, 102)))
    fill("support", (
        (feature, f"browser-{browser}", version, "supported")
        for at, feature in enumerate(FEATURES)
        for browser in range(10)
        for version in [min(max(at + 2 - (9 - browser) * 100, 1), 101)]
    ))
    fill_fallbacks([(FEATURES[max(n - 48, 0):n + 2], FEATURES[max(n - 20, 0):n]) for n in range(0, 1000, 2)])
    ask_for_a_byte_less("one long chain", AUDIENCE)


BROWSERS = [f"browser-{n:056}" for n in range(200)]


def record_for_every_browser(is_native):
    fill("browser_version", ((browser, version) for browser in BROWSERS for version in range(1, 51)))
    fill("support", (
        (feature, browser, 1, "supported" if is_native(at, number) else "broken")
        for at, feature in enumerate(FEATURES)
        for number, browser in enumerate(BROWSERS)
    ))


def check_widest():
    """Every line loads nearly every fallback, and only one browser has to be left out."""
    record_for_every_browser(lambda at, browser: at >= 480 or (at == 0 and browser > 0))
    native = FEATURES[480:]
    fill_fallbacks([([name] + rng.sample(native, 49), rng.sample(native, 20)) for name in FEATURES[:480]])
    ask_for_a_byte_less("200 browsers", groups(BROWSERS, 5, lambda _: 10**12))


def check_twelve():
    """Twelve fallbacks are searched however long that takes. Each browser needs a few of them."""
    needed = [rng.sample(range(12), rng.randint(1, 4)) for _ in BROWSERS]
    record_for_every_browser(lambda at, browser: at // 50 not in needed[browser])
    sizes = fill_fallbacks([(FEATURES[n:n + 50], FEATURES[-20:]) for n in range(0, 600, 50)])
    scores = [
        (5 * sum(all(subset >> at & 1 for at in some) for some in needed),
         -sum(size for at, size in enumerate(sizes) if subset >> at & 1))
        for subset in range(1 << 12)
    ]

    audience, max_bytes = groups(BROWSERS, 5, lambda _: 1), sum(sizes) * 2 // 3
    report, seconds = ask_within(max_bytes, audience, ask(audience)[0])
    print(f"twelve fallbacks: {seconds:.1f} s")
    assert report["budget"]["serves_most"] and report["shipment"]["is_smallest"]
    best = max(score for score in scores if -score[1] <= max_bytes)
    assert (report["visitors"]["degraded"], -report["shipment"]["bytes"]) == best


def check_library():
    """48 features with a shim each and six bundles, for five browsers that gain them over time."""
    features, browsers = FEATURES[:48], [f"b{j}" for j in range(1, 6)]
    fill("browser_version", ((browser, version) for browser in browsers for version in range(1, 41)))
    fill("component_need", ((COMPONENTS[0], feature) for feature in features))
    fill("support", (
        (feature, browser, 1 + i // 2 + i * (j + 1) % 11, "supported")
        for i, feature in enumerate(features, 1)
        for j, browser in enumerate(browsers, 1)
    ))
    shims = [([name], [features[i // 3 - 1]] if i % 3 == 0 else []) for i, name in enumerate(features, 1)]
    fill_fallbacks(
        shims + [(features[n:n + 8], []) for n in range(0, 48, 8)],
        sizes=[500 + 379 * i * i % 9000 for i in range(1, 49)] + [25_000] * 6,
    )

    times = []
    for visitors in [lambda version: 2 ** (version // 2), lambda _: 100, lambda _: rng.randint(1, 1000)]:
        audience = groups(browsers, 40, visitors)
        usual, _ = ask(audience)
        for max_bytes in range(0, 150_000, 10_000):
            report, seconds = ask_within(max_bytes, audience, usual)
            assert report["budget"]["serves_most"] and report["shipment"]["is_smallest"]
            times.append(seconds)

    # The other scripts run beside this one, and could hold up any single request.
    print(f"a library: {statistics.median(times):.2f} s, and at most {max(times):.2f} s")
    assert statistics.median(times) < 1


run(check_widest, check_twelve, check_slowest, check_library)
