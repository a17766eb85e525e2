#!/usr/bin/env python3
"""Removes a contributor who is writing without a pause. Their writes can't hold that off."""
import time
from concurrent.futures import ThreadPoolExecutor

from built_server import call, run
from full_size import FEATURES, fill_records

WRITERS = 24
MOST_EACH = 100


def check_removal():
    fill_records()
    token = call("POST", "/contributors/eve/token")[1]["token"]
    saved = []

    def write_until_refused(name):
        for _ in range(MOST_EACH):
            status, _ = call("PUT", f"/components/{name}", {"needs": FEATURES[:200]}, token=token)
            if status != 200:
                return status
            saved.append(name)

    with ThreadPoolExecutor(WRITERS) as pool:
        writers = [pool.submit(write_until_refused, f"by-eve-{n}") for n in range(WRITERS)]
        while len(saved) < WRITERS and not any(writer.done() for writer in writers):
            time.sleep(0.01)
        before = len(saved)
        assert call("DELETE", "/contributors/eve")[0] == 204

    print(f"{len(saved) - before} writes were saved while the removal waited")
    assert [writer.result() for writer in writers] == [401] * WRITERS
    assert len(saved) - before <= 4 * WRITERS


run(check_removal)
