#!/usr/bin/env python3
"""Loads the built server, displaces every release, and then kills and restarts it.

It does that twice, and the second time each routine release follows the ten before it.
With --full it reaches every quota, which takes minutes. Otherwise it uses a tenth of each.
"""
import datetime
import http.client
import json
import os
import subprocess
import sys
import time

FULL = "--full" in sys.argv
SYSTEMS, FREEZES, RELEASES, EMERGENCIES = (1000, 500, 1000, 100) if FULL else (100, 50, 100, 10)
PASSWORD = "a long password"
DAYS = ["mon", "tue", "wed", "thu", "fri", "sat", "sun"]
TOMORROW = datetime.datetime.now(datetime.timezone.utc) + datetime.timedelta(days=1)
slowest = {}


def start_server(data):
    settings = {**os.environ, "DATA": data, "ADMIN_NAME": "ida", "ADMIN_PASSWORD": PASSWORD}
    with open("server.log", "a") as log:
        server = subprocess.Popen(
            [os.environ["PROGRAM"]], env=settings, stdout=subprocess.PIPE, stderr=log
        )
    assert server.stdout.readline(), "the server didn't start"
    return server


def call(token, method, route, name="", body=None, status=200):
    headers = {"content-type": "application/json"}
    if token:
        headers["authorization"] = f"Bearer {token}"
    began = time.monotonic()
    connection = http.client.HTTPConnection("127.0.0.1", int(os.environ["PORT"]), timeout=60)
    connection.request(method, route.replace("*", name), body and json.dumps(body), headers)
    response = connection.getresponse()
    text = response.read()
    connection.close()
    label = f"{method} {route}"
    slowest[label] = max(slowest.get(label, 0), time.monotonic() - began)
    assert response.status == status, (label, name, response.status, text[:300])
    return json.loads(text) if text else None


def log_in(name):
    return call(None, "POST", "/login", body={"name": name, "password": PASSWORD})["token"]


def later(**offset):
    return (TOMORROW + datetime.timedelta(**offset)).isoformat()


def system(number):
    return f"{number:04}".rjust(64, "s")


def ask(token, number, emergency=False, status=201, days=0, after=()):
    release = {
        "system": system(number),
        "summary": "\N{SNOWMAN}" * 200,
        "rollout_minutes": 5,
        "observation_minutes": 10,
        "rollback_minutes": 5,
        "not_before": later(days=days),
        "emergency": emergency,
        "after": after,
    }
    return call(token, "POST", "/releases", body=release, status=status)


def add_developer(ida, name):
    call(ida, "POST", "/people", body={"name": name, "password": PASSWORD}, status=201)
    hours = {
        "zone": "Europe/Berlin",
        "shifts": [{"days": DAYS, "from": f"{h:02}:00", "until": f"{h:02}:50"} for h in range(14)],
        "away": [{"from": later(days=3 * n + 1), "until": later(days=3 * n + 1, hours=1)} for n in range(100)],
    }
    away = call(ida, "PUT", "/people/*/hours", name, hours)["away"]
    if name == f"developer{RELEASES - 1}":
        del hours["away"]
        assert call(ida, "PUT", "/people/*/hours", name, hours)["away"] == away
    return log_in(name)


def record_system(ida, number, dependencies, status=200):
    depends_on = [system((number - 1 - n) % SYSTEMS) for n in range(dependencies)]
    return call(ida, "PUT", "/systems/*", system(number), {"depends_on": depends_on}, status)


def fill(ida, has_followers):
    # Each system depends on the ten before it, in a ring, so that every two are related.
    for dependencies in [0, 10]:
        for number in range(SYSTEMS):
            record_system(ida, number, dependencies)

    for n in range(FREEZES):
        freeze = {"from": later(hours=16 * n + 8), "until": later(hours=16 * n + 9), "reason": "sale"}
        last = call(ida, "POST", "/freezes", body=freeze, status=201)

    ids = []
    for n in range(RELEASES):
        developer = add_developer(ida, f"developer{n}")
        ids.append(ask(developer, n, after=ids[-10:] if has_followers else [])["id"])

    # One developer's script can't shut out the admin's emergency.
    emergencies = [ask(developer, n, emergency=True) for n in range(10)]
    assert ask(developer, 0, emergency=True, status=409)["error"] == "over_quota"
    for emergency in emergencies + [ask(ida, 0, emergency=True)]:
        call(ida, "POST", "/releases/*/cancel", emergency["id"])

    if FULL:
        for refusal in [
            call(ida, "PUT", "/systems/*", "extra", {"depends_on": []}, 409),
            record_system(ida, 0, 11, 409),
            call(ida, "POST", "/freezes", body=freeze, status=409),
            ask(ida, 0, status=409),
        ]:
            assert refusal["error"] == "over_quota"

    call(ida, "DELETE", "/freezes/*", last["id"])


def routine_ids(order):
    assert all(a["end"] <= b["start"] for a, b in zip(order, order[1:])), "two releases overlap"
    return [release["id"] for release in order if not release["emergency"]]


def displace_everything(ida):
    before = routine_ids(call(ida, "GET", "/calendar")["order"])
    assert len(before) == RELEASES
    month = {"from": later(hours=-1), "until": later(days=30), "reason": "audit"}
    for n in range(EMERGENCIES):
        approved = call(ida, "POST", "/releases/*/approve", ask(ida, n, emergency=True)["id"])
        assert routine_ids(approved["order"]) == before
    assert len(call(ida, "POST", "/freezes", body=month, status=201)["moved"]) == RELEASES
    record_system(ida, 0, 9)
    call(ida, "POST", "/releases/*/cancel", approved["id"])
    assert routine_ids(call(ida, "GET", "/calendar")["order"]) == before


def fail_twice(ida):
    """Has to wait up to a minute for a release to begin."""
    before = routine_ids(call(ida, "GET", "/calendar")["order"])
    broken = ask(ida, 0, emergency=True, days=-2)["id"]
    call(ida, "POST", "/releases/*/approve", broken)
    while call(ida, "GET", "/releases/*", broken)["status"] == "booked":
        time.sleep(1)

    for _ in range(2):
        call(ida, "POST", "/releases/*/fail", broken)
        assert [release["system"] for release in call(ida, "GET", "/calendar")["order"]] == [system(0)]
        call(ida, "POST", "/releases/*/clear", broken)
        assert routine_ids(call(ida, "GET", "/calendar")["order"]) == before


def hand_over_and_back(ida, has_followers):
    """Ida has no hours, so the first release waits while it's hers, as do all that follow it."""
    before = routine_ids(call(ida, "GET", "/calendar")["order"])
    for to in ["ida", "developer0"]:
        handed = call(ida, "POST", "/releases/*/handover", before[0], {"to": to})
        assert handed["owner"] == to
        assert [release["id"] for release in handed["moved"]] == (before if has_followers else before[:1])
    assert routine_ids(call(ida, "GET", "/calendar")["order"]) == before


def hold_everything(ida):
    first, *rest = routine_ids(call(ida, "GET", "/calendar")["order"])
    assert len(call(ida, "POST", "/releases/*/cancel", first)["moved"]) == len(rest)
    waiting = call(ida, "GET", "/calendar")["waiting"]
    assert [release["id"] for release in waiting] == rest
    assert all(release["waiting_for"] == release["after"] for release in waiting)

    # The last drop frees them all.
    for follower in reversed(rest[:10]):
        dropped = call(ida, "DELETE", "/releases/*", f"{follower}/after/{first}")
    assert len(dropped["moved"]) == len(rest)
    assert routine_ids(call(ida, "GET", "/calendar")["order"]) == rest


def run(has_followers):
    data = "with-followers" if has_followers else "without-followers"
    slowest.clear()
    server = start_server(data)
    try:
        ida = log_in("ida")
        fill(ida, has_followers)
        displace_everything(ida)
        if FULL:
            fail_twice(ida)
        hand_over_and_back(ida, has_followers)
        if has_followers:
            hold_everything(ida)
        for route in ["/systems", "/systems/*", "/systems/*/suspects", "/releases", "/freezes", "/people"]:
            call(ida, "GET", route, system(0))

        calendar = call(ida, "GET", "/calendar")
        server.kill()
        server.wait()
        server = start_server(data)
        assert call(ida, "GET", "/calendar") == calendar, "the calendar didn't survive a kill"
        server.terminate()
        assert server.wait(10) == 0, "the server didn't stop cleanly"
    finally:
        server.kill()
        print(data)
        for label, seconds in slowest.items():
            print(f"{seconds:6.3f} s  {label}")


run(has_followers=False)
run(has_followers=True)
