#!/usr/bin/env python3
"""Fills one mission to its quotas on the built server, checks its plan, and sends the largest file.

Run it with the server's path in PROGRAM. It takes about three minutes and about 6 GB of temporary disk.
"""
import hashlib
import http.client
import json
import os
import random
import subprocess
import tempfile
import threading
import time
from concurrent.futures import ThreadPoolExecutor
from datetime import datetime, timedelta, timezone
from urllib.parse import urlencode

MAX_PASSES, MAX_SEGMENTS, MAX_SEGMENT_BYTES = 10_000, 100_000, 4 << 30
PORT = int(os.environ.get("PORT", 8099))
RECORDED_AT = "2020-01-01T00:00:00Z"
LONGEST_NAME = '"' * 200  # JSON doubles its size.

# Every other list is final at this time, which is meant to be after the mission has been filled.
FINAL_AT = datetime.now(timezone.utc) + timedelta(minutes=2)

local = threading.local()
headers = {"content-type": "application/json"}


def send(method, path, body=None, extra_headers={}):
    if not hasattr(local, "connection"):
        local.connection = http.client.HTTPConnection("127.0.0.1", PORT, timeout=120)
    local.connection.request(method, path, body, headers | extra_headers)
    return local.connection.getresponse()


def call(method, path, body=None, status=200, extra_headers={}):
    reply = send(method, path, json.dumps(body) if isinstance(body, dict) else body, extra_headers)
    text = reply.read()
    assert reply.status == status, (method, path, reply.status, text[:200])
    return json.loads(text) if text else None


def reconnect():
    local.__dict__.clear()


def timed(what, work):
    start = time.monotonic()
    result = work()
    print(f"{what}: {time.monotonic() - start:.1f} s", flush=True)
    return result


def start_server(folder):
    settings = os.environ | {"PORT": str(PORT), "DATA": f"{folder}/data"}
    with open(f"{folder}/log", "a") as log:
        program = os.environ["PROGRAM"]
        server = subprocess.Popen([program], env=settings, stdout=subprocess.PIPE, stderr=log)
    assert server.stdout.readline(), "the server didn't start"
    reconnect()
    return server


def add_pass(mission, number, status=201):
    starts_at = datetime.now(timezone.utc) + timedelta(days=1, hours=number)
    window = {
        "starts_at": starts_at.isoformat(),
        "ends_at": (starts_at + timedelta(seconds=11)).isoformat(),
        "final_at": FINAL_AT.isoformat() if number % 2 else None,
        "setup_seconds": 10,
        "bits_per_second": 800,
    }
    return call("POST", f"{mission}/passes", window, status)


def upload_path(mission, priority):
    query = urlencode({"name": LONGEST_NAME, "priority": priority, "recorded_at": RECORDED_AT})
    return f"{mission}/segments?{query}"


# Most of these are left over, which is the planner's slowest case, since it tries every pass.
def add_segment(mission, number, status=201):
    rng = random.Random(number)
    contents = bytes(rng.randint(20, 200))
    return call("POST", upload_path(mission, rng.randrange(100)), contents, status)


def check_plan(plan, segment_ids, pass_count):
    assert len(plan["downlinks"]) == pass_count
    listed = [segment["id"] for segment in plan["leftovers"]]
    smallest_left = min(segment["size_bytes"] for segment in plan["leftovers"])
    for downlink in plan["downlinks"]:
        listed += [segment["id"] for segment in downlink["segments"]]
        unused = 800 - 8 * sum(segment["size_bytes"] for segment in downlink["segments"])
        assert 0 <= unused == int(downlink["unused_bits"])
        assert unused < 8 * smallest_left or is_final(downlink, plan["computed_at"])
    assert sorted(listed) == sorted(segment_ids)


def is_final(downlink, at):
    return datetime.fromisoformat(downlink["pass"]["final_at"]) <= datetime.fromisoformat(at)


def final_lists(plan):
    return [downlink for downlink in plan["downlinks"] if is_final(downlink, FINAL_AT.isoformat())]


def fill_mission(mission):
    def add_all(add, count):
        with ThreadPoolExecutor(32) as pool:
            return list(pool.map(lambda number: add(mission, number)["id"], range(count)))

    pass_ids = timed("enter the passes", lambda: add_all(add_pass, MAX_PASSES))
    segment_ids = timed("upload the segments", lambda: add_all(add_segment, MAX_SEGMENTS))
    reconnect()
    assert add_pass(mission, 0, status=409)["error"] == "too_many_passes"
    assert add_segment(mission, 0, status=409)["error"] == "too_many_segments"
    reconnect()
    return pass_ids, segment_ids


def send_largest_file(mission):
    block = random.randbytes(1 << 20)
    blocks = (block for _ in range(MAX_SEGMENT_BYTES // len(block)))
    size = {"content-length": str(MAX_SEGMENT_BYTES)}
    segment = call("POST", upload_path(mission, 1), blocks, 201, size)

    reply, digest = send("GET", f"{mission}/segments/{segment['id']}/file"), hashlib.sha256()
    while chunk := reply.read(len(block)):
        assert chunk == block
        digest.update(chunk)
    assert segment["size_bytes"] == MAX_SEGMENT_BYTES and segment["sha256"] == digest.hexdigest()
    call("POST", upload_path(mission, 1), b"", 413, {"content-length": str(MAX_SEGMENT_BYTES + 1)})


def found_mission():
    return "/missions/" + call("POST", "/missions", {"name": "Aurora"}, 201)["id"]


with tempfile.TemporaryDirectory() as folder:
    server = start_server(folder)
    try:
        token = call("POST", "/join", {"name": "ann", "password": "a long password"})["token"]
        headers["authorization"] = f"Bearer {token}"
        mission = found_mission()
        pass_ids, segment_ids = fill_mission(mission)
        plan = timed("get the plan", lambda: call("GET", f"{mission}/plan"))
        check_plan(plan, segment_ids, MAX_PASSES)

        time.sleep(max((FINAL_AT - datetime.now(timezone.utc)).total_seconds(), 0))
        fetched = final_lists(call("GET", f"{mission}/plan"))
        assert len(fetched) == MAX_PASSES // 2

        # The kill comes before the new plan is saved.
        call("DELETE", f"{mission}/passes/{pass_ids[0]}", status=204)
        server.kill()
        server.wait()
        server = timed("restart", lambda: start_server(folder))
        plan = timed("plan again", lambda: call("GET", f"{mission}/plan"))
        check_plan(plan, segment_ids, MAX_PASSES - 1)
        assert final_lists(plan) == fetched
        timed("send and fetch the largest file", lambda: send_largest_file(found_mission()))
    finally:
        server.kill()
        server.wait()
