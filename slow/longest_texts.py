#!/usr/bin/env python3
"""Files 100,000 entries whose names and descriptions take the most bytes that they can.

The exhibit is 2 GB, so this takes minutes. Run it from the project's top, after `stet build`:

    DATA=$(mktemp -d) kit/bin/with-database slow/longest_texts.py
"""
import hashlib
import json
import os
import random
import subprocess
import time
import urllib.request

PORT = os.environ.get("PORT", "8080")
ADMIN_TOKEN = "a token for this script alone"
YEARS = range(1827, 2027)
PHASES = [f"{n:040}" for n in range(100)]

draw = random.Random(1)
letters = "".join(chr(draw.randrange(0x20000, 0x2A000)) for _ in range(104_000))  # four bytes each


def call(token, method, path, body=None):
    data = body and json.dumps(body, ensure_ascii=False).encode()
    headers = {"authorization": f"Bearer {token}", "content-type": "application/json"}
    url = f"http://127.0.0.1:{PORT}{path}"
    return urllib.request.urlopen(urllib.request.Request(url, data, headers, method=method))


def wait_until_ready():
    for _ in range(300):
        try:
            return call(ADMIN_TOKEN, "GET", "/healthz")
        except OSError:
            time.sleep(0.2)
    raise SystemExit("the server didn't start")


# Each entry has its own row of `by_rate`, and all 20 cuts reduce it.
def entry(n):
    turn, person = divmod(n, 500)
    return {"reference": f"{n:040}", "date": f"{YEARS[turn]}-06-01", "person": f"P{person}",
            "phase": PHASES[turn % 100], "claim": "force", "hours": 24, "travel": True,
            "description": letters[n:n + 4000], "meeting": letters[n:n + 200]}


def fill(send):
    named = {"name": letters[:200]}
    positions = [{"seniority": "partner", "since": "1800-01-01"}]
    for n in range(500):
        send("PUT", f"people/P{n}", {**named, "positions": positions})
    for code in PHASES:
        send("PUT", f"phases/{code}", named)
    send("PUT", "claims/force", named)
    send("PUT", "rates", {"rates": [{"year": year, "seniority": "partner", "hourly": 600}
                                    for year in YEARS]})
    send("PUT", "cuts", {"cuts": [{"type": "travel", "percent": 5, "phases": PHASES}] * 20})
    for start in range(0, 100_000, 500):
        send("POST", "entries", {"entries": [entry(n) for n in range(start, start + 500)]})


def digest(send, method, path, body=None):
    started, size, found = time.monotonic(), 0, hashlib.sha256()
    with send(method, path, body) as response:
        while chunk := response.read(1 << 20):
            found.update(chunk)
            size += len(chunk)
    print(f"{method} {path}: {size} bytes, {time.monotonic() - started:.1f} s")
    return found.digest()


server = subprocess.Popen(["tmp/main"], env={**os.environ, "ADMIN_TOKEN": ADMIN_TOKEN})
try:
    wait_until_ready()
    call(ADMIN_TOKEN, "POST", "/accounts", {"name": "Ana", "role": "lawyer"})
    lawyer = json.load(call(ADMIN_TOKEN, "POST", "/accounts/1/token"))["token"]
    call(lawyer, "POST", "/matters", {"name": "Jarndyce v. Jarndyce"})

    def send(method, path, body=None):
        return call(lawyer, method, f"/matters/1/{path}", body)

    fill(send)
    views = ["tables", "tables/by_rate/csv", "lines", "lines/csv"]
    preview = [digest(send, "GET", view) for view in views]
    digest(send, "POST", "filings", {"name": "Fee motion", "through": "2026-12-31"})
    digest(send, "POST", "filings/1/withdraw")
    assert [digest(send, "GET", f"filings/1/{view}") for view in views] == preview
finally:
    server.terminate()
    server.wait()
