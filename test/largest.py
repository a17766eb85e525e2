#!/usr/bin/env python3
"""Fills every quota, and asks the built server for the largest reports that the limits allow."""
import json
import os
import random
import subprocess
import time
import urllib.error
import urllib.request

TOKEN = "a-maintainers-token-for-this-test"
FEATURES = [f"feature-{n:056}" for n in range(1000)]
COMPONENTS = [f"component-{n:054}" for n in range(500)]
FALLBACKS = [f"fallback-{n:055}" for n in range(500)]
AUDIENCE = [
    {"browser": f"browser-{browser}", "version": str(version), "visitors": 10**12}
    for browser in range(10)
    for version in range(1, 101)
]
rng = random.Random(1)


def call(method, path, body=None):
    request = urllib.request.Request(
        os.environ["URL"] + path,
        method=method,
        data=None if body is None else json.dumps(body).encode(),
        headers={"authorization": f"Bearer {TOKEN}", "content-type": "application/json"},
    )
    try:
        with urllib.request.urlopen(request, timeout=60) as reply:
            return reply.status, json.loads(reply.read() or "null")
    except urllib.error.HTTPError as refusal:
        return refusal.code, json.load(refusal)


def wait_until_up():
    for _ in range(600):
        try:
            urllib.request.urlopen(os.environ["URL"] + "/healthz", timeout=5).close()
            return
        except OSError:
            time.sleep(0.1)
    raise SystemExit("the server didn't start")


def fill(table, rows):
    """Replaces a table's rows directly, since a request for each would take minutes."""
    lines = "".join("\t".join(map(str, row)) + "\n" for row in rows)
    script = f"truncate {table} cascade;\ncopy {table} from stdin;\n{lines}\\.\nanalyze {table};\n"
    psql = ["psql", "-Xq", "-v", "ON_ERROR_STOP=1", os.environ["DATABASE_URL"]]
    subprocess.run(psql, input=script, text=True, check=True, stdout=subprocess.DEVNULL)


def fill_records():
    fill("feature", ((name, "d" * 1000) for name in FEATURES))
    fill("browser_version", ((f"browser-{b}", v) for b in range(10) for v in range(1, 1001)))
    fill("component", ([name] for name in COMPONENTS))
    fill("component_need", ((c, f) for c in COMPONENTS for f in rng.sample(FEATURES, 200)))
    fill("support", (
        (feature, f"browser-{browser}", version, rng.choice(["supported"] * 9 + ["broken"]))
        for feature in FEATURES
        for browser in range(10)
        for version in rng.sample(range(1, 101), 20)
    ))


def report_with(title, links):
    """`links` has what each fallback provides and needs. Checks that the report is consistent."""
    scripts = dict(zip(FALLBACKS, links))
    fill("fallback", ((name, rng.randrange(1000, 9000)) for name in scripts))
    fill("fallback_link", (
        (name, relation, feature)
        for name, (provides, needs) in scripts.items()
        for relation, features in [("provides", provides), ("needs", needs)]
        for feature in features
    ))

    began = time.monotonic()
    status, report = call("POST", "/reports", {"components": COMPONENTS, "audience": AUDIENCE})
    assert status == 200, (title, status, report)
    counts, shipment = report["visitors"], report["shipment"]
    print(f"{title}: {time.monotonic() - began:.1f} s, {len(shipment['fallbacks'])} shipped, {counts}")

    assert counts.pop("total") == sum(counts.values()) == 10**15
    loaded = {name for line in report["audience"] for name in line.get("load", [])}
    assert loaded == {fallback["name"] for fallback in shipment["fallbacks"]}
    return report


def check_reports():
    report = report_with("no fallbacks", [])
    assert len(report["blockers"]) == len(FEATURES)

    bundles = [(rng.sample(FEATURES, 50), rng.sample(FEATURES, 20)) for _ in FALLBACKS]
    assert report_with("overlapping bundles", bundles)["visitors"]["degraded"] > 0

    chain = [(FEATURES[n:n + 2], FEATURES[max(n - 20, 0):n]) for n in range(0, 1000, 2)]
    assert report_with("one long chain", chain[::-1])["visitors"]["degraded"] == 10**15

    # Each link of this chain can be crossed either way, so no one order suits every version.
    groups = [FEATURES[n:n + 4] for n in range(0, 1000, 4)]
    circles = [(groups[n], groups[n - 1]) for n in range(250)]
    circles += [(needs, provides) for provides, needs in circles]
    assert report_with("circles", circles)["visitors"]["degraded"] > 0


def check_limits():
    script = {"bytes": 10**9, "provides": FEATURES[:50], "needs": FEATURES[-20:]}
    support = f"/features/{FEATURES[0]}/support"
    for path, body in [
        ("/features/one-more", {}),
        ("/browsers/one-more/versions/1", None),
        ("/fallbacks/one-more", script),
        (f"{support}/browser-0/1000", {"status": "broken"}),
    ]:
        status, reply = call("PUT", path, body)
        assert (status, reply["code"]) == (409, "quota_exceeded"), (path, status, reply)

    assert call("PUT", f"/fallbacks/{FALLBACKS[0]}", script)[0] == 200
    assert call("PUT", f"/components/{COMPONENTS[0]}", {"needs": FEATURES[:200]})[0] == 200
    for path, size in [
        ("/features", 100), ("/components", 100), ("/fallbacks", 100), ("/browsers", 10), (support, 200)
    ]:
        assert len(call("GET", path)[1]["items"]) == size, path

    too_many = {"components": COMPONENTS, "audience": AUDIENCE + AUDIENCE[:1]}
    assert call("POST", "/reports", too_many)[0] == 400


server = subprocess.Popen([os.environ["PROGRAM"]], env={**os.environ, "ADMIN_TOKEN": TOKEN})
try:
    wait_until_up()
    fill_records()
    check_reports()
    check_limits()
finally:
    server.terminate()
    server.wait()
