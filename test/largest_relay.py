#!/usr/bin/env python3
# Runs the largest relay there can be through the built server: 100 people and 200 legs.
# Changes are saved one at a time, so it also fails if any call is slow enough to hold up the others.
import json, os, subprocess, time, urllib.request, uuid
from datetime import datetime, timedelta, timezone

url = os.environ["URL"]
browser = urllib.request.build_opener(urllib.request.HTTPCookieProcessor())
slow_exports = set()


def call(export, **arguments):
    headers = {"Content-Type": "application/json", "Idempotency-Key": str(uuid.uuid4()), "Origin": url}
    request = urllib.request.Request(f"{url}/_calls/{export}", json.dumps(arguments).encode(), headers)
    began = time.monotonic()
    reply = browser.open(request, timeout=30)
    if time.monotonic() - began > 0.25:
        slow_exports.add(export)
    return json.load(reply)


def wait_for_server():
    for _ in range(300):
        try:
            return browser.open(f"{url}/healthz", timeout=5)
        except OSError:
            time.sleep(0.1)
    raise SystemExit("The server didn't start.")


def runner(number):
    # A capital with two accents is among the slowest letters to compare.
    return f"{'ᾊ' * 97}{number:03}"


# Makes the 200th leg, and then puts both parts back to the length that every other leg has.
def split_first_leg(relay):
    whole = call("course/legs", id=relay)[0]
    details = whole["details"]
    split = {"distance": "2", "place": details["place"], "next_runner_id": details["runner_id"]}
    call("course/split_leg", id=relay, seen=whole, split=split)
    parts = call("course/legs", id=relay)[:2]
    assert [float(part["details"]["distance"]) for part in parts] == [2, 3]
    for part in parts:
        call("course/update_leg", id=relay, leg_id=part["id"], change={"was": part["details"], "now": details})


def change_team_and_course(relay):
    leg = call("course/legs", id=relay)[0]
    unassigned = {**leg["details"], "runner_id": None}
    call("course/update_leg", id=relay, leg_id=leg["id"], change={"was": leg["details"], "now": unassigned})
    call("course/move_leg", id=relay, leg_id=leg["id"], before_id=None)
    call("course/remove_leg", id=relay, seen=call("course/legs", id=relay)[-1])
    call("course/remove_leg", id=relay, seen=call("course/legs", id=relay)[-1])
    call("course/add_leg", id=relay, details=unassigned)
    split_first_leg(relay)

    _, spare, *_, last = call("team/roster", id=relay)["entries"]
    call("team/remove", id=relay, seen=spare["seat"], replace_family_link=True)
    call("team/add", id=relay, name=spare["name"])
    call("team/rename", id=relay, teammate_id=last["id"], change={"was": last["name"], "now": runner(100)})
    call("course/rotate", id=relay, runner_ids=[last["id"]] * 50_000)

    details = call("relays/details_of", id=relay)
    call("relays/update", id=relay, change={"was": details, "now": {**details, "lead_minutes": 20}})


# Returns the exports that were slow.
def run_relay():
    slow_exports.clear()
    details = {"name": "Coast to coast", "start_date": "2020-01-01", "start_time": "00:00", "zone": "UTC"}
    relay = call("relays/create", details=details)
    lines = "\n".join(f"{'x' * 100}, 5, {runner(min(leg, 98))}" for leg in range(200))
    call("course/paste_legs", id=relay, lines=lines)
    change_team_and_course(relay)

    start = datetime(2020, 1, 1, tzinfo=timezone.utc)
    code = call("boards/family_code", id=relay)
    spots = ["start"] + [{"end_of": leg["id"]} for leg in call("course/legs", id=relay)]
    for number, spot in enumerate(spots):
        seen = start + number * timedelta(minutes=40)
        stamp = {"report_id": str(number), "account_key": call("boards/copy_of", id=relay)["account_key"]}
        for _ in range(2):
            assert call("reports/report", id=relay, spot=spot, time=seen.isoformat(), stamp=stamp) is None
        legs = call("boards/for_family", code=code)["legs"]
        assert sum(leg.get("measured_pace") == 8 * 60_000 for leg in legs) == number

    assert len(legs) == 200 and legs[-1]["to"]["source"] == "recorded"
    assert call("boards/for_team", id=relay)["board"]["legs"] == legs  # for old pages
    call("relays/delete", id=relay)
    return set(slow_exports)


settings = {**os.environ, "ADMIN_EMAIL": "ann@example.com", "ADMIN_PASSWORD": "a-long-password"}
with subprocess.Popen([os.environ["PROGRAM"]], env=settings) as server:
    try:
        wait_for_server()
        call("account/sign_in", email="ann@example.com", password="a-long-password")

        # A busy machine can delay any call, but seldom the same one three times.
        always_slow = run_relay() & run_relay() & run_relay()
        assert not always_slow, f"These took over 250 ms: {always_slow}"
    finally:
        server.terminate()
