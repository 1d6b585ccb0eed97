#!/usr/bin/env python3
"""Fills one mission to its quotas on the built server, checks its plan and the final lists of a 202,
and sends the largest file. Then it changes every priority in the longest list, and reports that
list, over and over, up to the quota on misses.

Run it with the server's path in PROGRAM. If OLD_PROGRAM names an earlier build, that one writes the
longest list. It takes about six minutes and 6 GB of temporary disk.
"""
import hashlib
import http.client
import json
import os
import random
import subprocess
import tempfile
import threading
import time
from concurrent.futures import ThreadPoolExecutor
from datetime import datetime, timedelta, timezone
from urllib.parse import urlencode

MAX_PASSES, MAX_SEGMENTS, MAX_SEGMENT_BYTES = 10_000, 100_000, 4 << 30
MAX_MISSES = 1_000_000
PORT = int(os.environ.get("PORT", 8099))
RECORDED_AT = "2020-01-01T00:00:00Z"
LONGEST_NAME = '"' * 200  # JSON doubles its size.

# Every other list is final at this time, which is meant to be after the mission has been filled.
FINAL_AT = datetime.now(timezone.utc) + timedelta(minutes=2)

local = threading.local()
headers = {"content-type": "application/json"}


def send(method, path, body=None, extra_headers={}):
    if not hasattr(local, "connection"):
        local.connection = http.client.HTTPConnection("127.0.0.1", PORT, timeout=120)
    local.connection.request(method, path, body, headers | extra_headers)
    return local.connection.getresponse()


def call(method, path, body=None, status=200, extra_headers={}):
    reply = send(method, path, json.dumps(body) if isinstance(body, dict) else body, extra_headers)
    text = reply.read()
    assert reply.status == status, (method, path, reply.status, text[:200])
    return json.loads(text) if text else None


def reconnect():
    local.__dict__.clear()


def timed(what, work):
    start = time.monotonic()
    result = work()
    print(f"{what}: {time.monotonic() - start:.1f} s", flush=True)
    return result


def start_server(folder, program=os.environ["PROGRAM"]):
    settings = os.environ | {"PORT": str(PORT), "DATA": f"{folder}/data"}
    with open(f"{folder}/log", "a") as log:
        server = subprocess.Popen([program], env=settings, stdout=subprocess.PIPE, stderr=log)
    assert server.stdout.readline(), "the server didn't start"
    reconnect()
    return server


def add_pass(mission, number, status=201, final_at=None):
    final_at = FINAL_AT if number % 2 else final_at
    starts_at = datetime.now(timezone.utc) + timedelta(days=1, hours=number)
    window = {
        "starts_at": starts_at.isoformat(),
        "ends_at": (starts_at + timedelta(seconds=11)).isoformat(),
        "final_at": final_at and final_at.isoformat(),
        "setup_seconds": 10,
        "bits_per_second": 800,
    }
    return call("POST", f"{mission}/passes", window, status)


def upload_path(mission, priority):
    query = urlencode({"name": LONGEST_NAME, "priority": priority, "recorded_at": RECORDED_AT})
    return f"{mission}/segments?{query}"


# Most of these are left over, which is the planner's slowest case, since it tries every pass.
def add_segment(mission, number, status=201):
    rng = random.Random(number)
    contents = bytes(rng.randint(20, 200))
    return call("POST", upload_path(mission, rng.randrange(100)), contents, status)


def check_plan(plan, segment_ids, pass_count):
    assert len(plan["downlinks"]) == pass_count
    listed = [segment["id"] for segment in plan["leftovers"]]
    smallest_left = min(segment["size_bytes"] for segment in plan["leftovers"])
    for downlink in plan["downlinks"]:
        listed += [segment["id"] for segment in downlink["segments"]]
        unused = 800 - 8 * sum(segment["size_bytes"] for segment in downlink["segments"])
        assert 0 <= unused == int(downlink["unused_bits"])
        assert unused < 8 * smallest_left or is_final(downlink, plan["computed_at"])
    assert sorted(listed) == sorted(segment_ids)


def is_final(downlink, at):
    return datetime.fromisoformat(downlink["pass"]["final_at"]) <= datetime.fromisoformat(at)


def final_lists(plan):
    return [downlink for downlink in plan["downlinks"] if is_final(downlink, FINAL_AT.isoformat())]


def fill_mission(mission):
    def add_all(add, count):
        with ThreadPoolExecutor(32) as pool:
            return list(pool.map(lambda number: add(mission, number)["id"], range(count)))

    pass_ids = timed("enter the passes", lambda: add_all(add_pass, MAX_PASSES))
    segment_ids = timed("upload the segments", lambda: add_all(add_segment, MAX_SEGMENTS))
    reconnect()
    assert add_pass(mission, 0, status=409)["error"] == "too_many_passes"
    assert add_segment(mission, 0, status=409)["error"] == "too_many_segments"
    reconnect()
    return pass_ids, segment_ids


def set_priority(mission, segment_id, priority):
    call("PUT", f"{mission}/segments/{segment_id}/priority", {"priority": priority}, 204)


def raise_leftover(mission, plan):
    """Makes the last leftover that fits in a pass the most urgent, and returns the new plan."""
    last = [segment for segment in plan["leftovers"] if segment["size_bytes"] <= 100][-1]
    set_priority(mission, last["id"], 2**63 - 1)
    plan = call("GET", f"{mission}/plan")
    first_open = next(it for it in plan["downlinks"] if not is_final(it, plan["computed_at"]))
    assert first_open["segments"][0] == last | {"priority": 2**63 - 1}
    return plan


def hold_up_plan(mission, plan):
    """Swaps some open passes for ones whose lists become final faster than they can be planned."""
    fetched = final_lists(plan)
    for downlink in [it for it in plan["downlinks"] if not is_final(it, plan["computed_at"])][:120]:
        call("DELETE", f"{mission}/passes/{downlink['pass']['id']}", status=204)

    first = datetime.now(timezone.utc) + timedelta(seconds=1)
    for number in range(120):
        add_pass(mission, 0, final_at=first + timedelta(seconds=number / 4))

    waiting = timed("get the final lists", lambda: call("GET", f"{mission}/plan", status=202))
    given = waiting["final_downlinks"]
    assert len(given) > len(fetched) + 60
    assert [it for it in given if is_final(it, FINAL_AT.isoformat())] == fetched

    time.sleep(10)
    given_ids = {it["pass"]["id"] for it in given}
    later = call("GET", f"{mission}/plan")["downlinks"]
    assert [it for it in later if it["pass"]["id"] in given_ids] == given


def send_largest_file(mission):
    block = random.randbytes(1 << 20)
    blocks = (block for _ in range(MAX_SEGMENT_BYTES // len(block)))
    size = {"content-length": str(MAX_SEGMENT_BYTES)}
    segment = call("POST", upload_path(mission, 1), blocks, 201, size)

    reply, digest = send("GET", f"{mission}/segments/{segment['id']}/file"), hashlib.sha256()
    while chunk := reply.read(len(block)):
        assert chunk == block
        digest.update(chunk)
    assert segment["size_bytes"] == MAX_SEGMENT_BYTES and segment["sha256"] == digest.hexdigest()
    call("POST", upload_path(mission, 1), b"", 413, {"content-length": str(MAX_SEGMENT_BYTES + 1)})


def found_mission():
    return "/missions/" + call("POST", "/missions", {"name": "Aurora"}, 201)["id"]


def sign_up():
    headers.pop("authorization", None)
    token = call("POST", "/join", {"name": "ann", "password": "a long password"})["token"]
    headers["authorization"] = f"Bearer {token}"


def ids_of(segments):
    return [segment["id"] for segment in segments]


def fly_pass(mission):
    """Waits out a pass that carries every 1-byte segment, and returns its path and its list."""
    ends_at = datetime.now(timezone.utc) + timedelta(seconds=6)
    window = {
        "starts_at": (ends_at - timedelta(seconds=1)).isoformat(),
        "ends_at": ends_at.isoformat(),
        "setup_seconds": 0,
        "bits_per_second": 8 * MAX_SEGMENTS,
    }
    pass_id = call("POST", f"{mission}/passes", window, 201)["id"]
    flown = ids_of(call("GET", f"{mission}/plan")["downlinks"][-1]["segments"])
    assert len(flown) == MAX_SEGMENTS
    time.sleep(max((ends_at - datetime.now(timezone.utc)).total_seconds(), 0) + 0.01)
    return f"{mission}/passes/{pass_id}", flown


def reverse_priorities(mission, flown):
    """Gives a final list rising priorities, which mustn't move any of it."""
    with ThreadPoolExecutor(32) as pool:
        list(pool.map(lambda at: set_priority(mission, flown[at], 100 + at), range(len(flown))))
    reconnect()
    (downlink,) = timed("get the plan", lambda: call("GET", f"{mission}/plan"))["downlinks"]
    shown = [(segment["id"], segment["priority"]) for segment in downlink["segments"]]
    assert shown == [(segment_id, 100 + at) for at, segment_id in enumerate(flown)]


def report(path, received, status=204):
    body = json.dumps({"received": random.sample(received, len(received))}, indent=8)
    return timed(f"report {len(received)}", lambda: call("PUT", f"{path}/report", body, status))


def report_longest_list(mission, path, flown):
    (downlink,) = call("GET", f"{mission}/plan")["downlinks"]
    assert ids_of(downlink["segments"]) == flown and downlink["pass"]["reported_at"] is None

    report(path, flown[1:])
    plan = timed("get the plan", lambda: call("GET", f"{mission}/plan"))
    assert ids_of(plan["downlinks"][0]["segments"]) == flown[1:]
    assert ids_of(plan["leftovers"]) == flown[:1]

    segments = timed("get the report", lambda: call("GET", f"{path}/report"))["segments"]
    assert ids_of(segments) == flown
    expected = [(False, None)] + [(True, downlink["pass"]["id"])] * (MAX_SEGMENTS - 1)
    assert [(segment["received"], segment["received_in"]) for segment in segments] == expected

    report(path, flown[2:])
    report(path, [])


def use_up_misses(mission):
    """Follows one pass that missed everything, and returns the last pass's path and list."""
    for _ in range(MAX_MISSES // MAX_SEGMENTS - 1):
        report(fly_pass(mission)[0], [])

    path, flown = fly_pass(mission)
    assert report(path, flown[1:], status=409)["error"] == "too_many_misses"
    call("GET", f"{path}/report", status=404)
    report(path, flown)
    return path, flown


with tempfile.TemporaryDirectory() as folder:
    server = start_server(folder)
    try:
        sign_up()
        mission = found_mission()
        pass_ids, segment_ids = fill_mission(mission)
        plan = timed("get the plan", lambda: call("GET", f"{mission}/plan"))
        check_plan(plan, segment_ids, MAX_PASSES)

        time.sleep(max((FINAL_AT - datetime.now(timezone.utc)).total_seconds(), 0))
        fetched = final_lists(call("GET", f"{mission}/plan"))
        assert len(fetched) == MAX_PASSES // 2

        # The kill comes before the new plan is saved.
        call("DELETE", f"{mission}/passes/{pass_ids[0]}", status=204)
        server.kill()
        server.wait()
        server = timed("restart", lambda: start_server(folder))
        plan = timed("plan again", lambda: call("GET", f"{mission}/plan"))
        check_plan(plan, segment_ids, MAX_PASSES - 1)
        assert final_lists(plan) == fetched
        plan = timed("change a priority, and plan again", lambda: raise_leftover(mission, plan))
        check_plan(plan, segment_ids, MAX_PASSES - 1)
        assert final_lists(plan) == fetched
        hold_up_plan(mission, plan)
        timed("send and fetch the largest file", lambda: send_largest_file(found_mission()))
    finally:
        server.kill()
        server.wait()

with tempfile.TemporaryDirectory() as folder:
    server = start_server(folder, os.environ.get("OLD_PROGRAM", os.environ["PROGRAM"]))
    try:
        sign_up()
        mission = found_mission()
        with ThreadPoolExecutor(32) as pool:
            paths = [upload_path(mission, number % 100) for number in range(MAX_SEGMENTS)]
            list(pool.map(lambda path: call("POST", path, b"x", 201), paths))
        reconnect()
        path, flown = fly_pass(mission)

        server.kill()
        server.wait()
        server = start_server(folder)
        timed("change every priority", lambda: reverse_priorities(mission, flown))
        report_longest_list(mission, path, flown)
        path, flown = use_up_misses(mission)

        server.kill()
        server.wait()
        server = timed("restart", lambda: start_server(folder))
        assert report(path, flown[1:], status=409)["error"] == "too_many_misses"
        plan = timed("get the plan", lambda: call("GET", f"{mission}/plan"))
        lists = [ids_of(downlink["segments"]) for downlink in plan["downlinks"]]
        assert lists == [[]] * 10 + [flown]
    finally:
        server.kill()
        server.wait()
