#!/usr/bin/env python3
# Fills casts to their limits on the built server, from several clients at once, and checks the
# plans, budgets and locks. It needs the program's path in PROGRAM, a free PORT and an empty
# database in DATABASE_URL.
import csv
import http.client
import json
import os
import random
import socket
import subprocess
import time
from concurrent.futures import ThreadPoolExecutor

PORT = int(os.environ["PORT"])
CHIEF = {"email": "chief@example.org", "password": "a password for tests"}
SETTINGS = {
    "CHIEF_EMAIL": CHIEF["email"],
    "CHIEF_PASSWORD": CHIEF["password"],
    "SMTP": "log",
    "MAIL_FROM": "planner@example.org",
}
token = None


def start():
    """Starts the server, and waits until it's listening."""
    process = subprocess.Popen([os.environ["PROGRAM"]], env={**os.environ, **SETTINGS})
    while process.poll() is None:
        try:
            socket.create_connection(("127.0.0.1", PORT)).close()
            return process
        except ConnectionRefusedError:
            time.sleep(0.05)
    raise AssertionError("the server didn't start")


def call(method, path, body=None, status=200):
    headers = {"Content-Type": "application/json"}
    if token:
        headers["Authorization"] = f"Bearer {token}"
    connection = http.client.HTTPConnection("127.0.0.1", PORT, timeout=60)
    connection.request(method, path, None if body is None else json.dumps(body), headers)
    response = connection.getresponse()
    text = response.read().decode("utf-8-sig")
    connection.close()
    assert response.status == status, (method, path, response.status, text)
    return json.loads(text) if text.startswith("{") else text


def full_cast(cruise, windows, settings, volume=lambda window: 0):
    """Returns the path of a new cast that has these requests. Its bottles come last, for speed."""
    made = call("POST", f"{cruise}/casts", {"name": "Full", **settings, "bottles": 1}, 201)
    cast = f"{cruise}/casts/{made['id']}"

    def ask(window, status=201):
        lab = f"{window[0]} ".ljust(100, "\U0001f30a")
        body = {"lab": lab, "depth_dm": window[0], "tolerance_dm": window[1]}
        call("POST", f"{cast}/requests", {**body, "volume_ml": volume(window)}, status)

    with ThreadPoolExecutor(4) as clients:
        list(clients.map(ask, windows))
    ask(windows[0], status=409)

    began = time.monotonic()
    call("PATCH", cast, settings)
    print(f"planned {len(windows)} requests in {time.monotonic() - began:.2f} s")
    return cast


def count_covered(path):
    """Checks the cast's limits, marks and sheet, and returns how many requests it covers."""
    cast, requests = call("GET", path), call("GET", f"{path}/requests")["items"]
    firings = cast["firings_dm"]
    assert len(requests) == 500 and len(firings) <= cast["bottles"]
    assert all(0 <= firing <= cast["bottom_dm"] - cast["margin_dm"] for firing in firings)
    assert all(b - a >= cast["spacing_dm"] for a, b in zip(firings, firings[1:]))
    for request in requests:
        gaps = [abs(firing - request["depth_dm"]) for firing in firings]
        assert request["is_covered"] == (min(gaps) <= request["tolerance_dm"]), request

    sheet = csv.DictReader(call("GET", f"{path}/sheet.csv").splitlines())
    assert [int(row["depth_dm"]) for row in sheet] == firings[::-1]
    return sum(request["is_covered"] for request in requests)


def check_budget(path):
    """Checks the sheet against the marks. Returns `bottles_at`, the requests and the rows."""
    cast, requests = call("GET", path), call("GET", f"{path}/requests")["items"]
    rows = list(csv.DictReader(call("GET", f"{path}/sheet.csv").splitlines()))
    assert len(rows) == sum(cast["bottles_at"]) <= cast["bottles"]
    assert all(row["status"] == "DRAFT" for row in rows)

    drawn = {request["id"]: [] for request in requests}
    for row in rows:
        ids = [int(id) for id in row["requests"].split("; ") if id]
        amounts = [int(draw.split(": ")[1]) for draw in row["draws"].split("; ") if draw]
        assert len(ids) == len(amounts)
        assert 0 <= int(row["left_ml"]) == cast["bottle_ml"] - sum(amounts)
        for id, ml in zip(ids, amounts):
            drawn[id].append((int(row["depth_dm"]), ml))

    for request in requests:
        draws = drawn[request["id"]]
        if request["is_supplied"]:
            assert {depth for depth, _ in draws} == {request["source_dm"]}, request
            assert abs(request["source_dm"] - request["depth_dm"]) <= request["tolerance_dm"]
            assert sum(ml for _, ml in draws) == request["volume_ml"], request
        else:
            assert not draws, request
    return cast["bottles_at"], requests, rows


def most_coverable(windows, deepest, spacing, bottles):
    """Another way to the best count, which tries every decimeter for every bottle."""
    depths = range(deepest + 1)
    hits = [{i for i, (at, slack) in enumerate(windows) if abs(d - at) <= slack} for d in depths]
    steps = [[(p, len(hits[d] - hits[p])) for p in range(d - spacing + 1)] for d in depths]
    best = [len(hit) for hit in hits]
    for _ in range(bottles - 1):
        best = [max([best[d]] + [best[p] + gain for p, gain in steps[d]]) for d in depths]
    return max(best)


server = start()
try:
    token = call("POST", "/login", CHIEF)["token"]
    made = call("POST", "/cruises", {"name": "AT50", "spacing_dm": 13, "margin_dm": 20}, 201)
    cruise = f"/cruises/{made['id']}"

    draw = random.Random(1)
    windows = [(draw.randrange(520), draw.randrange(12)) for _ in range(500)]
    crowded = full_cast(cruise, windows, {"bottom_dm": 500, "bottles": 24})
    best = most_coverable(windows, 480, 13, 24)
    assert count_covered(crowded) == best

    # The slowest shape that we know: every bottle is used, and the search has to keep a draft for
    # the top of each wide window.
    windows = [(20 * i, 0) for i in range(64)] + [(100_000, 98_000 - 20 * i) for i in range(436)]
    draw.shuffle(windows)
    slowest = full_cast(cruise, windows, {"bottom_dm": 120_000, "bottles": 64}, lambda w: w[1])
    assert count_covered(slowest) == 499

    # With every bottle fired, and then with a wider spacing that leaves many to share.
    for spacing in [13, 61]:
        plain = call("PATCH", slowest, {"spacing_dm": spacing, "bottle_ml": None})
        began = time.monotonic()
        budgeted = call("PATCH", slowest, {"bottle_ml": 100_000})
        print(f"planned and budgeted them in {time.monotonic() - began:.2f} s")
        assert budgeted["firings_dm"] == plain["firings_dm"]
        bottles_at, _, _ = check_budget(slowest)
        assert sum(bottles_at) == 64

    settings = {"bottom_dm": 12_000, "bottles": 64, "bottle_ml": 7500}
    thirsty = full_cast(cruise, [(5000, 0)] * 500, settings, lambda _: 1000)
    bottles_at, requests, rows = check_budget(thirsty)
    assert call("GET", thirsty)["firings_dm"] == [5000] and bottles_at == [64]
    assert [request["is_supplied"] for request in requests] == [True] * 480 + [False] * 20
    assert all(row["left_ml"] == "0" for row in rows)
    for row, place in [(rows[0], -1), (rows[1], 0)]:
        assert row["requests"].split("; ")[place] == str(requests[7]["id"])
        assert row["draws"].split("; ")[place].endswith(": 500")

    call("PATCH", slowest, {"bottom_dm": 119_000, "spacing_dm": 13, "is_locked": True})
    printed = call("GET", f"{slowest}/sheet.csv")
    began = time.monotonic()
    assert call("PATCH", slowest, {"bottom_dm": 120_000})["bottom_dm"] == 120_000
    print(f"corrected a locked cast's bottom in {time.monotonic() - began:.2f} s")
    assert call("PATCH", slowest, {"bottom_dm": 1000}, 409)["code"] == "sheet_unsafe"
    late = {"lab": "Late", "depth_dm": 1, "tolerance_dm": 0}
    assert call("POST", f"{slowest}/requests", late, 409)["code"] == "cast_full"

    server.kill()
    server.wait()
    server = start()
    assert count_covered(crowded) == best
    assert call("DELETE", slowest, status=409)["code"] == "cast_locked"
    assert call("GET", f"{slowest}/sheet.csv", status=409)["code"] == "sheet_unsafe"
    assert call("PATCH", slowest, {"bottom_dm": 120_000})["unsafe_bottom_dm"] is None
    assert call("GET", f"{slowest}/sheet.csv") == printed
    call("PATCH", slowest, {"is_locked": False})
    call("DELETE", slowest, status=204)
finally:
    server.kill()
    server.wait()
