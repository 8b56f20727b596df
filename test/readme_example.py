#!/usr/bin/env python3
"""Runs README.md's first fee request on the built server, and checks that it prints what's shown."""
import os
import pathlib
import re
import subprocess
import time
import urllib.request

readme = (pathlib.Path(__file__).resolve().parent.parent / "README.md").read_text()
commands = re.findall(r"^```sh\n(.*?)^```", readme, re.S | re.M)
shown = re.findall(r"^```text\n(.*?)^```", readme, re.S | re.M)
assert commands and len(commands) == len(shown)


def wait_until_ready():
    for _ in range(300):
        try:
            return urllib.request.urlopen(os.environ["URL"].rstrip("/") + "/healthz").close()
        except OSError:
            time.sleep(0.2)
    raise SystemExit("the server didn't start")


environment = {**os.environ, "ADMIN_TOKEN": "a token for this script alone"}
server = subprocess.Popen([os.environ["PROGRAM"]], env=environment)
try:
    wait_until_ready()
    script = "".join(commands).replace(":8080", f":{os.environ['PORT']}")
    printed = subprocess.check_output(["bash", "-c", script], env=environment, encoding="utf-8")

    # A terminal doesn't show a CSV file's byte order mark.
    assert printed.replace("\ufeff", "") == "".join(shown), printed
finally:
    server.terminate()
    server.wait()
