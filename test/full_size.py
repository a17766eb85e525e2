"""The records and the questions that the scripts share, most of them as large as the limits allow."""
import random

from built_server import fill

# README.md's limits on one fallback. One that reaches both makes the most work.
MOST_PROVIDED, MOST_NEEDED = 50, 20

rng = random.Random(1)


def versions_of(browsers, count):
    return [(browser, version) for browser in browsers for version in range(1, count + 1)]


def groups(browsers, count, visitors=lambda version: 10**12):
    """An audience on the first `count` versions of each browser."""
    return [
        {"browser": browser, "version": str(version), "visitors": visitors(version)}
        for browser, version in versions_of(browsers, count)
    ]


# ## Ten browsers, which fill every quota

FEATURES = [f"feature-{n:056}" for n in range(1000)]
COMPONENTS = [f"component-{n:054}" for n in range(500)]
FALLBACKS = [f"fallback-{n:055}" for n in range(500)]
BROWSERS = [f"browser-{n}" for n in range(10)]
VERSIONS = versions_of(BROWSERS, 1000)
NEEDS = [(name, feature) for name in COMPONENTS for feature in rng.sample(FEATURES, 200)]
SUPPORT = [
    (feature, browser, version, rng.choice(["supported"] * 9 + ["broken"]))
    for feature in FEATURES
    for browser in BROWSERS
    for version in rng.sample(range(1, 101), 20)
]
QUESTION = {"components": COMPONENTS, "audience": groups(BROWSERS, 100)}


def fill_records(versions=VERSIONS, needs=NEEDS, support=SUPPORT):
    """Records all but the fallbacks. A check passes the rows that it wants in place of the usual."""
    fill("feature", ((name, "d" * 1000) for name in FEATURES))
    fill("browser_version", versions)
    fill("component", ([name] for name in COMPONENTS))
    fill("component_need", needs)
    fill("support", support)


def rising_support():
    """Each of the 1,000 versions in QUESTION has a different number of the first features."""
    return (
        (feature, browser, min(max(at + 2 - (9 - number) * 100, 1), 101), "supported")
        for at, feature in enumerate(FEATURES)
        for number, browser in enumerate(BROWSERS)
    )


# ## Many browsers
# A feature may have 200 support records, so it can be recorded in no more browsers than these.

MANY_BROWSERS = [f"browser-{n:056}" for n in range(200)]
MANY_VERSIONS = versions_of(MANY_BROWSERS, 50)


def about_many_browsers(visitors=10**12):
    return {"components": COMPONENTS, "audience": groups(MANY_BROWSERS, 5, lambda _: visitors)}


def support_in_many(is_native, otherwise="broken"):
    """One record of each feature in each browser. `is_native` takes the positions of the two."""
    return (
        (feature, browser, 1, "supported" if is_native(at, number) else otherwise)
        for at, feature in enumerate(FEATURES)
        for number, browser in enumerate(MANY_BROWSERS)
    )


# ## Fallbacks
# These are lists of links, each of which is what one fallback provides and what it needs.

def fill_fallbacks(links, sizes=None, names=FALLBACKS):
    """Returns their sizes, which are drawn if they aren't given."""
    scripts = dict(zip(names, links))
    sizes = sizes or [rng.randrange(1000, 9000) for _ in scripts]
    fill("fallback", zip(scripts, sizes))
    fill("fallback_link", (
        (name, relation, feature)
        for name, (provides, needs) in scripts.items()
        for relation, features in [("provides", provides), ("needs", needs)]
        for feature in features
    ))
    return sizes


def bundles(needing=FEATURES):
    """Large fallbacks that overlap, which make for the slowest report."""
    return [(rng.sample(FEATURES, MOST_PROVIDED), rng.sample(needing, MOST_NEEDED)) for _ in FALLBACKS]


def one_for_each(lacking, native):
    """Each fallback adds one feature, and is padded to the limits with native ones."""
    return [([name] + rng.sample(native, MOST_PROVIDED - 1), rng.sample(native, MOST_NEEDED)) for name in lacking]


def chain(features=FEATURES, provided=MOST_PROVIDED, needed=MOST_NEEDED):
    """Each link adds two features and needs those just before them. It also repeats earlier ones, to
    provide that many in all."""
    return [
        (features[max(n + 2 - provided, 0):n + 2], features[max(n - needed, 0):n])
        for n in range(0, len(features), 2)
    ]
