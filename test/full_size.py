"""What the scripts here share: the built server, on a database that fills every quota."""
import http.client
import json
import os
import random
import subprocess
import time
import urllib.request

TOKEN = "a-maintainers-token-for-this-test"
FEATURES = [f"feature-{n:056}" for n in range(1000)]
COMPONENTS = [f"component-{n:054}" for n in range(500)]
FALLBACKS = [f"fallback-{n:055}" for n in range(500)]
AUDIENCE = [
    {"browser": f"browser-{browser}", "version": str(version), "visitors": 10**12}
    for browser in range(10)
    for version in range(1, 101)
]
QUESTION = {"components": COMPONENTS, "audience": AUDIENCE}
rng = random.Random(1)


def call(method, path, body=None, address="127.0.0.1", token=TOKEN):
    connection = http.client.HTTPConnection(
        "127.0.0.1", int(os.environ["PORT"]), timeout=60, source_address=(address, 0)
    )
    try:
        connection.request(
            method,
            path,
            None if body is None else json.dumps(body).encode(),
            {"authorization": f"Bearer {token}", "content-type": "application/json"},
        )
        reply = connection.getresponse()
        return reply.status, json.loads(reply.read() or "null")
    finally:
        connection.close()


def wait_until_up():
    for _ in range(600):
        try:
            urllib.request.urlopen(os.environ["URL"] + "/healthz", timeout=5).close()
            return
        except OSError:
            time.sleep(0.1)
    raise SystemExit("the server didn't start")


def fill(table, rows):
    """Replaces a table's rows directly, since a request for each would take minutes."""
    lines = "".join("\t".join(map(str, row)) + "\n" for row in rows)
    script = f"truncate {table} cascade;\ncopy {table} from stdin;\n{lines}\\.\nanalyze {table};\n"
    psql = ["psql", "-Xq", "-v", "ON_ERROR_STOP=1", os.environ["DATABASE_URL"]]
    subprocess.run(psql, input=script, text=True, check=True, stdout=subprocess.DEVNULL)


def fill_records():
    fill("feature", ((name, "d" * 1000) for name in FEATURES))
    fill("browser_version", ((f"browser-{b}", v) for b in range(10) for v in range(1, 1001)))
    fill("component", ([name] for name in COMPONENTS))
    fill("component_need", ((c, f) for c in COMPONENTS for f in rng.sample(FEATURES, 200)))
    fill("support", (
        (feature, f"browser-{browser}", version, rng.choice(["supported"] * 9 + ["broken"]))
        for feature in FEATURES
        for browser in range(10)
        for version in rng.sample(range(1, 101), 20)
    ))


def bundles(needing=FEATURES):
    """Large fallbacks that overlap, which make for the slowest report."""
    return [(rng.sample(FEATURES, 50), rng.sample(needing, 20)) for _ in FALLBACKS]


def fill_fallbacks(links, sizes=None):
    """`links` has what each fallback provides and needs. Returns their sizes, drawn if not given."""
    scripts = dict(zip(FALLBACKS, links))
    sizes = sizes or [rng.randrange(1000, 9000) for _ in scripts]
    fill("fallback", zip(scripts, sizes))
    fill("fallback_link", (
        (name, relation, feature)
        for name, (provides, needs) in scripts.items()
        for relation, features in [("provides", provides), ("needs", needs)]
        for feature in features
    ))
    return sizes


def report_with(title, links):
    fill_fallbacks(links)
    began = time.monotonic()
    status, report = call("POST", "/reports", QUESTION)
    assert status == 200, (title, status, report)
    counts, shipment = report["visitors"], report["shipment"]
    print(f"{title}: {time.monotonic() - began:.1f} s, {len(shipment['fallbacks'])} shipped, {counts}")
    check_consistent(report)
    return report


def report_having(title, already_loaded, audience=AUDIENCE, **budget):
    question = {"components": COMPONENTS, "audience": audience, "already_loaded": already_loaded}
    began = time.monotonic()
    status, report = call("POST", "/reports", {**question, **budget})
    assert status == 200, (title, status, report)
    shipped = [fallback["name"] for fallback in report["shipment"]["fallbacks"]]
    print(f"{title}: {time.monotonic() - began:.1f} s, {len(shipped)} shipped, {report.get('budget')}")
    check_consistent(report)
    assert set(shipped).isdisjoint(already_loaded)
    return report


def check_consistent(report):
    counts, shipment = report["visitors"], report["shipment"]
    assert counts["total"] == sum(n for name, n in counts.items() if name != "total") == 10**15
    loaded = {name for line in report["audience"] for name in line.get("load", [])}
    assert loaded == {fallback["name"] for fallback in shipment["fallbacks"]}


def server_seconds():
    """The server's CPU time so far. Unlike the clock, it isn't thrown off by the other scripts."""
    with open(f"/proc/{server.pid}/stat") as stat:
        fields = stat.read().rpartition(")")[2].split()
    return (int(fields[11]) + int(fields[12])) / os.sysconf("SC_CLK_TCK")


def run(*checks):
    global server
    server = subprocess.Popen([os.environ["PROGRAM"]], env={**os.environ, "ADMIN_TOKEN": TOKEN})
    try:
        wait_until_up()
        fill_records()
        for check in checks:
            check()
    finally:
        server.terminate()
        server.wait()
