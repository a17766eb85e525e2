"""How a script runs the built server, fills its tables and calls it."""
import http.client
import json
import os
import subprocess
import time
import urllib.request

TOKEN = "a-maintainers-token-for-this-test"


def call(method, path, body=None, address="127.0.0.1", token=TOKEN):
    connection = http.client.HTTPConnection(
        "127.0.0.1", int(os.environ["PORT"]), timeout=60, source_address=(address, 0)
    )
    try:
        connection.request(
            method,
            path,
            None if body is None else json.dumps(body).encode(),
            {"authorization": f"Bearer {token}", "content-type": "application/json"},
        )
        reply = connection.getresponse()
        return reply.status, json.loads(reply.read() or "null")
    finally:
        connection.close()


def server_seconds():
    """The server's CPU time so far. Unlike the clock, it isn't thrown off by the other scripts."""
    with open(f"/proc/{server.pid}/stat") as stat:
        fields = stat.read().rpartition(")")[2].split()
    return (int(fields[11]) + int(fields[12])) / os.sysconf("SC_CLK_TCK")


class Report(dict):
    """A reply's fields, with the `seconds` that it took."""


def ask(question, title=None, clock=server_seconds):
    """Asks for a report, which has to be made and to add up. With a title, it prints a summary."""
    began = clock()
    status, reply = call("POST", "/reports", question)
    seconds = clock() - began
    assert status == 200, (title, status, reply)
    if title:
        shipment = reply["shipment"]
        print(f"{title}: {seconds:.1f} s, {len(shipment['fallbacks'])} shipped in {shipment['bytes']} bytes,",
              reply.get("budget", reply["visitors"]))

    check_consistent(question, reply)
    report = Report(reply)
    report.seconds = seconds
    return report


def shipped_in(report):
    return {fallback["name"] for fallback in report["shipment"]["fallbacks"]}


def check_consistent(question, report):
    counts, total = report["visitors"], sum(group["visitors"] for group in question["audience"])
    assert counts["total"] == sum(n for name, n in counts.items() if name != "total") == total
    assert shipped_in(report) == {name for line in report["audience"] for name in line.get("load", [])}
    assert shipped_in(report).isdisjoint(question.get("already_loaded", []))
    assert "max_bytes" not in question or report["shipment"]["bytes"] <= question["max_bytes"]


def run_sql(script):
    psql = ["psql", "-Xq", "-v", "ON_ERROR_STOP=1", os.environ["DATABASE_URL"]]
    subprocess.run(psql, input=script, text=True, check=True, stdout=subprocess.DEVNULL)


def fill(table, rows):
    """Replaces a table's rows directly, since a request for each would take minutes. It empties the
    tables that refer to this one."""
    lines = "".join("\t".join(map(str, row)) + "\n" for row in rows)
    run_sql(f"truncate {table} cascade;\ncopy {table} from stdin;\n{lines}\\.\nanalyze {table};\n")


def wait_until_up():
    for _ in range(600):
        try:
            urllib.request.urlopen(os.environ["URL"] + "/healthz", timeout=5).close()
            return
        except OSError:
            time.sleep(0.1)
    raise SystemExit("the server didn't start")


def run(*checks):
    """Each check starts with no records, so it can't come to rely on what another left."""
    global server
    server = subprocess.Popen([os.environ["PROGRAM"]], env={**os.environ, "ADMIN_TOKEN": TOKEN})
    try:
        wait_until_up()
        for check in checks:
            run_sql("truncate feature, browser_version, component, fallback cascade;")
            check()
    finally:
        server.terminate()
        server.wait()
