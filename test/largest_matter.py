#!/usr/bin/env python3
"""Fills a matter to every quota on the built server, checks its tables by separate arithmetic, and files it."""
import collections
import csv
import io
import json
import os
import random
import subprocess
import time
import urllib.error
import urllib.request
from decimal import ROUND_HALF_UP, Decimal

URL = os.environ["URL"].rstrip("/")
ADMIN_TOKEN = "a token for this script alone"
# The most senior is first.
SENIORITIES = ["senior_partner", "partner", "counsel", "senior_associate", "associate",
               "junior_associate", "law_clerk", "paralegal"]
YEARS = range(1927, 2027)

draw = random.Random(1)
people = {f"P{n:03}": draw.choice(SENIORITIES) for n in range(500)}
tags = [f"G{n:02}" for n in range(100)]
rates = {(year, seniority): Decimal(draw.randint(1, 10_000_000)) / 100
         for year in YEARS for seniority in SENIORITIES}
cuts = [cut for n in range(5) for cut in (
    {"type": "travel", "percent": 12.5},
    {"type": "vague", "percent": 7, "min_words": 3},
    {"type": "unsuccessful_claims", "claims": tags[n::7], "percent": 33.33},
    {"type": "overstaffing", "limit": 400 - 50 * n},
)]
# The first of each kind lists no phases, and the others list from all 100 down to 25.
for n, cut in enumerate(cuts[4:]):
    cut["phases"] = draw.sample(tags, 100 - 5 * n)


def draw_entry(n):
    # Everyone at one meeting is the slowest case to rank.
    is_meeting = n % 2 == 0
    # Each person has 100 short entries for that meeting, and one of up to 24 hours in each year.
    turn, person = divmod(n // 2, len(people))
    return {
        "reference": f"T{n:06}",
        "date": "1927-01-01" if is_meeting else f"{YEARS[turn % len(YEARS)]}-06-01",
        "person": f"P{person:03}",
        "phase": draw.choice(tags),
        "claim": draw.choice(tags),
        "hours": Decimal(draw.randint(1, 24 if is_meeting else 2400)) / 100,
        "description": " ".join(["correspondence"] * draw.randint(1, 11)) + ".",
        "meeting": "All hands" if is_meeting else None,
        "travel": draw.random() < 0.3,
        "vague": draw.random() < 0.1,
        "note": "privileged",
    }


entries = [draw_entry(n) for n in range(100_000)]
by_rank = sorted({entry["person"] for entry in entries if entry["meeting"]},
                 key=lambda code: (SENIORITIES.index(people[code]), code))
rank = {code: at + 1 for at, code in enumerate(by_rank)}


def rounded(number):
    return number.quantize(Decimal("0.01"), ROUND_HALF_UP)


def applies(cut, entry):
    if "phases" in cut and entry["phase"] not in cut["phases"]:
        return False
    if cut["type"] == "travel":
        return entry["travel"]
    if cut["type"] == "vague":
        return entry["vague"] or len(entry["description"].split()) < cut["min_words"]
    if cut["type"] == "overstaffing":
        return entry["meeting"] and rank[entry["person"]] > cut["limit"]
    return entry["claim"] in cut["claims"]


# The lowest-ranked attendee with an entry that's within every limit is kept, with all above them.
limits = [cut for cut in cuts if cut["type"] == "overstaffing"]
last_kept = max(rank[entry["person"]] for entry in entries
                if entry["meeting"] and not any(applies(limit, entry) for limit in limits))


def requested_amount(entry):
    left = entry["hours"]
    for cut in cuts:
        if cut["type"] == "overstaffing" and rank[entry["person"]] <= last_kept:
            continue
        if applies(cut, entry):
            left -= rounded(left * Decimal(str(cut.get("percent", 100))) / 100)
    return rounded(left * rates[int(entry["date"][:4]), people[entry["person"]]])


amounts = {entry["reference"]: requested_amount(entry) for entry in entries}


def call(token, method, path, body=None):
    text = body if isinstance(body, str) else json.dumps(body, default=float)
    request = urllib.request.Request(
        URL + path, method=method, data=None if body is None else text.encode(),
        headers={"authorization": f"Bearer {token}",
                 "content-type": "text/csv" if isinstance(body, str) else "application/json"})
    started = time.monotonic()
    with urllib.request.urlopen(request) as response:
        reply = response.read().decode("utf-8-sig")
    if len(text) + len(reply) > 100_000 or "filings" in path:
        print(f"{method} {path}: {len(text)} bytes in, {len(reply)} out, "
              f"{time.monotonic() - started:.1f} s")
    return json.loads(reply, parse_float=Decimal) if reply.startswith("{") else reply


def wait_until_ready():
    for _ in range(300):
        try:
            return urllib.request.urlopen(URL + "/healthz").close()
        except OSError:
            time.sleep(0.2)
    raise SystemExit("the server didn't start")


def fill(send):
    for code, seniority in people.items():
        positions = [{"seniority": seniority, "since": "1920-01-01"}]
        send("PUT", f"people/{code}", {"name": code * 50, "positions": positions})
    for code in tags:
        send("PUT", f"phases/{code}", {"name": code.ljust(200, "p")})
        send("PUT", f"claims/{code}", {"name": code.ljust(200, "c")})
    send("PUT", "rates", {"rates": [{"year": year, "seniority": seniority, "hourly": hourly}
                                    for (year, seniority), hourly in rates.items()]})
    send("PUT", "cuts", {"cuts": cuts})

    check_impossible_days(send)

    # Each of these two bodies is close to the limit of 10 MiB.
    send("POST", "entries", {"entries": entries[:35_000]})
    file = io.StringIO()
    writer = csv.DictWriter(file, entries[0].keys())
    writer.writeheader()
    writer.writerows(entries[35_000:])
    send("POST", "entries.csv", file.getvalue())


def check_quotas(send):
    person = {"name": "Extra", "positions": [{"seniority": "partner", "since": "1920-01-01"}]}
    for request in [("POST", "entries", {"entries": [draw_entry(len(entries))]}),
                    ("PUT", "people/extra", person),
                    ("PUT", "phases/extra", {"name": "Extra"}),
                    ("PUT", "claims/extra", {"name": "Extra"})]:
        try:
            send(*request)
            raise SystemExit(f"{request[1]} went over its quota")
        except urllib.error.HTTPError as refusal:
            assert json.load(refusal)["code"] == "over_quota"
    send("PATCH", "entries/T000001", {"note": "A full matter can still be corrected."})


def check_impossible_days(send):
    try:
        send("POST", "entries", {"entries": [{**entry, "hours": 24} for entry in entries[:35_000]]})
        raise SystemExit("a batch gave people over 24 hours on a date")
    except urllib.error.HTTPError as refusal:
        assert json.load(refusal)["error"].startswith("P000 on 1927-01-01: would have 840.00 hours")


def check_tables(send, tables):
    total = tables["total"]
    assert total["worked"]["hours"] == sum(entry["hours"] for entry in entries)

    for column in ["person", "phase", "claim"]:
        expected = collections.defaultdict(Decimal)
        for entry in entries:
            expected[entry[column]] += amounts[entry["reference"]]
        rows = tables[f"by_{column}"]
        assert {row[column]["code"]: row["requested"]["amount"] for row in rows} == expected

    for cut, row in zip(cuts, tables["by_cut"], strict=True):
        names = "; ".join(code.ljust(200, "p") for code in cut.get("phases", []))
        assert row["rule"].partition(" Applies only to: ")[2] == (f"{names}." if names else "")

    for unit in ["hours", "amount"]:
        assert sum(row["cut"][unit] for row in tables["by_cut"]) == total["cut"][unit]
        for name in ["by_person", "by_phase", "by_person_and_phase", "by_claim", "by_rate"]:
            for part in total:
                assert sum(row[part][unit] for row in tables[name]) == total[part][unit]

    _, *rows, last = csv.reader(io.StringIO(send("GET", "tables/by_person_and_phase/csv")))
    assert sum(Decimal(row[-1]) for row in rows) == Decimal(last[-1]) == sum(amounts.values())

    lines = send("GET", "lines")["items"]
    assert len(lines) == 500
    for line in lines:
        assert line["requested"]["amount"] == amounts[line["entry"]["reference"]]


def check_exhibit(file):
    _, *rows, last = csv.reader(io.StringIO(file))
    in_order = sorted(entries, key=lambda entry: (entry["date"], entry["reference"]))
    assert [(row[0], row[5], Decimal(row[12])) for row in rows] == [
        (entry["reference"], entry["description"], amounts[entry["reference"]])
        for entry in in_order]
    for column in range(7, 13):
        assert sum(Decimal(row[column]) for row in rows) == Decimal(last[column])


def check_filing(send, tables):
    preview = {"tables": tables, "lines": send("GET", "lines"), "lines/csv": send("GET", "lines/csv")}
    check_exhibit(preview["lines/csv"])
    for line in preview["lines"]["items"]:
        del line["entry"]["note"]

    motion = send("POST", "filings", {"name": "Fee motion", "through": "2026-12-31"})
    assert (motion["entries"], motion["total"]) == (len(entries), tables["total"])
    assert send("GET", "lines")["items"] == []

    send("POST", "filings/1/withdraw")
    assert len(send("GET", "lines")["items"]) == 500
    send("PUT", "cuts", {"cuts": []})
    for view in preview:
        assert send("GET", f"filings/1/{view}") == preview[view], view


server = subprocess.Popen([os.environ["PROGRAM"]], env={**os.environ, "ADMIN_TOKEN": ADMIN_TOKEN})
try:
    wait_until_ready()
    account = call(ADMIN_TOKEN, "POST", "/accounts", {"name": "Ana", "role": "lawyer"})["id"]
    lawyer = call(ADMIN_TOKEN, "POST", f"/accounts/{account}/token")["token"]
    matter = call(lawyer, "POST", "/matters", {"name": "Jarndyce v. Jarndyce"})["id"]

    def send(method, path, body=None):
        return call(lawyer, method, f"/matters/{matter}/{path}", body)

    fill(send)
    check_quotas(send)
    tables = send("GET", "tables")
    check_tables(send, tables)
    check_filing(send, tables)
finally:
    server.terminate()
    server.wait()
