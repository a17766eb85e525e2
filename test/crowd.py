#!/usr/bin/env python3
"""Asks for 60 of the slowest report at once. Some are made, and the rest are told to come back."""
import time
from concurrent.futures import ThreadPoolExecutor

from built_server import call, check_consistent, run
from full_size import COMPONENTS, FEATURES, QUESTION, bundles, fill_fallbacks, fill_records


def ask_at_once(addresses, fewest_made, meanwhile):
    with ThreadPoolExecutor(len(addresses)) as pool:
        crowd = [pool.submit(call, "POST", "/reports", QUESTION, address) for address in addresses]
        while not all(caller.done() for caller in crowd):
            time.sleep(0.5)
            meanwhile()

    replies = [caller.result() for caller in crowd]
    made = [reply for status, reply in replies if status == 200]
    refusals = {(status, reply.get("code")) for status, reply in replies if status != 200}
    print(f"{len(made)} of {len(crowd)} made")
    assert refusals == {(503, "busy")}, refusals
    assert len(made) >= fewest_made and all(report == made[0] for report in made)
    check_consistent(QUESTION, made[0])


def use_the_records():
    assert call("GET", f"/features/{FEATURES[0]}")[0] == 200
    assert call("PUT", f"/features/{FEATURES[0]}", {})[0] == 200


def ask_from_elsewhere():
    small = {"components": COMPONENTS[:1], "audience": QUESTION["audience"][:1]}
    assert call("POST", "/reports", small, address="127.0.0.2")[0] == 200


def check_crowds():
    fill_records()
    fill_fallbacks(bundles())
    ask_at_once(["127.0.0.1"] * 60, fewest_made=2, meanwhile=ask_from_elsewhere)
    ask_at_once([f"127.0.{n}.1" for n in range(1, 61)], fewest_made=3, meanwhile=use_the_records)


run(check_crowds)
