#!/usr/bin/env python3
# Runs the largest relay there can be through the built server: 100 people and 200 legs.
import json, os, subprocess, time, urllib.request, uuid
from datetime import datetime, timedelta, timezone

url = os.environ["URL"]
browser = urllib.request.build_opener(urllib.request.HTTPCookieProcessor())


def call(export, **arguments):
    headers = {"Content-Type": "application/json", "Idempotency-Key": str(uuid.uuid4()), "Origin": url}
    request = urllib.request.Request(f"{url}/_calls/{export}", json.dumps(arguments).encode(), headers)
    return json.load(browser.open(request, timeout=30))


def wait_for_server():
    for _ in range(300):
        try:
            return browser.open(f"{url}/healthz", timeout=5)
        except OSError:
            time.sleep(0.1)
    raise SystemExit("The server didn't start.")


def runner(number):
    # A capital with two accents is among the slowest letters to compare.
    return f"{'ᾊ' * 97}{number:03}"


def run_relay():
    call("account/sign_in", email="ann@example.com", password="a-long-password")
    details = {"name": "Coast to coast", "start_date": "2020-01-01", "start_time": "00:00", "zone": "UTC"}
    relay = call("relays/create", details=details)
    lines = "\n".join(f"{'x' * 100}, 5, {runner(min(leg, 98))}" for leg in range(200))
    began = time.monotonic()
    call("course/paste_legs", id=relay, lines=lines)
    took = time.monotonic() - began
    assert took < 0.25, f"Pasting took {took:.2f} s."

    start = datetime(2020, 1, 1, tzinfo=timezone.utc)
    for number, log in enumerate(call("boards/for_team", id=relay)["logs"]):
        seen = start + number * timedelta(minutes=40)
        call("reports/report", id=relay, spot=log["spot"], time=seen.isoformat())
        legs = call("boards/for_team", id=relay)["board"]["legs"]
        assert sum(leg.get("measured_pace") == 8 * 60_000 for leg in legs) == number

    assert len(legs) == 200 and legs[-1]["to"]["source"] == "recorded"


settings = {**os.environ, "ADMIN_EMAIL": "ann@example.com", "ADMIN_PASSWORD": "a-long-password"}
with subprocess.Popen([os.environ["PROGRAM"]], env=settings) as server:
    try:
        wait_for_server()
        run_relay()
    finally:
        server.terminate()
