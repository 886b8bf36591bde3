#!/usr/bin/env python3
"""Fills the largest call from a long list, on the built server, and says how long that took.

Only the last 500 members bid, so all the others are passed over and sent to the bottom, which is the
most that one dispatch can write. That's done with bids by hand, and then with the largest cards. The
argument is the number of members, and slow/longest_list.sh passes the most that the list holds.
"""
import datetime
import http.client
import json
import os
import subprocess
import sys
import threading
import time
from concurrent.futures import ThreadPoolExecutor

MAX_LIST = 10_000
MEMBERS = int(sys.argv[1]) if len(sys.argv) > 1 else 700
HEADCOUNT = 500
SKILLS = [f"{n:040}" for n in range(50)]
AREAS = SKILLS
PASSWORD = "a long password"
local = threading.local()


def send(method, path, token=None, body=None, address="192.0.2.1", expect=(200, 201, 204)):
    if not hasattr(local, "connection"):
        local.connection = http.client.HTTPConnection("127.0.0.1", int(os.environ["PORT"]), timeout=120)
    headers = {"content-type": "application/json", "x-forwarded-for": address}
    if token:
        headers["authorization"] = f"Bearer {token}"
    local.connection.request(method, path, None if body is None else json.dumps(body), headers)
    reply = local.connection.getresponse()
    text = reply.read()
    assert reply.status in expect, (method, path, reply.status, text)
    return json.loads(text) if text else None


def join(login, number=0):
    # Sign-ups are limited by address.
    return send("POST", "/join", body={"name": login, "password": PASSWORD}, address=f"198.51.100.{number % 250}")


def enroll(hall, member):
    login = member["name"]
    send("POST", "/members", hall, {"login": login, "name": login.ljust(200, "x"), "skills": SKILLS})


def timed(what, path, token):
    start = time.monotonic()
    reply = send("GET", path, token)
    print(f"{what}: {time.monotonic() - start:.3f} s")
    return reply


def wait_until_filled(how, call, firm):
    closes_at = datetime.datetime.fromisoformat(call["closes_at"].replace("Z", "+00:00")).timestamp()
    while send("GET", f"/calls/{call['id']}", firm)["status"] == "open":
        assert time.time() < closes_at + 60, "the call wasn't filled"
        time.sleep(0.05)
    print(f"dispatch {how} among {MEMBERS} members: {time.time() - closes_at:.2f} s")


def fill_from_cards(pool, hall, firm, order):
    """Every card is replaced after the call is posted and its pay is raised, so the dispatch has to
    read two for each."""
    def put_cards(days):
        def put(at):
            pay = 40 if at >= MEMBERS - HEADCOUNT else 41
            send("PUT", "/members/me/card", order[at]["token"], {"areas": AREAS, "min_pay": pay, "min_days": days})
        list(pool.map(put, range(MEMBERS)))

    send("PATCH", "/rules", hall, {"areas": AREAS, "bidding_seconds": 5 + MEMBERS // 300})
    put_cards(1)
    terms = {"area": AREAS[-1], "pay": 40, "days": 5}
    call = send("POST", "/calls", firm, {"description": "x" * 2000, "skills": SKILLS, "headcount": HEADCOUNT, **terms})
    path = f"/calls/{call['id']}"
    start = time.monotonic()
    assert send("PATCH", path, firm, {"pay": 40.5})["closes_at"] == call["closes_at"]
    print(f"raise: {time.monotonic() - start:.3f} s")
    assert send("PATCH", path, firm, {"pay": 40}, expect=(409,))["error"] == "pay_cut"
    put_cards(2)
    wait_until_filled("by card", call, firm)

    dispatch = send("GET", f"/calls/{call['id']}/dispatches", hall)["items"][0]
    assert [hire["member"] for hire in dispatch["sent"]] == [member["id"] for member in order[-HEADCOUNT:]]
    passed = send("GET", "/members/me/passes", order[0]["token"])["items"][0]
    assert passed["unmet"] == ["pay"] and passed["is_refusal"]
    assert timed("card", "/members/me/card", order[0]["token"])["areas"] == AREAS

    send("PATCH", "/rules", hall, {"bidding_seconds": 600})
    for _ in range(200):
        send("POST", "/calls", firm, {"description": "x" * 2000, "headcount": 1, **terms})
    assert all(call["has_bid"] for call in timed("calls", "/calls?limit=200", order[-1]["token"])["items"])


def run(pool):
    hall = send("POST", "/login", body={"name": "hall", "password": PASSWORD})["token"]
    firm = join("acme")["token"]
    send("POST", "/contractors", hall, {"login": "acme", "name": "Acme", "name_share_percent": 100})
    members = list(pool.map(lambda n: join(f"member{n}", n), range(MEMBERS)))
    latecomer = join("latecomer")
    list(pool.map(lambda member: enroll(hall, member), members + [latecomer]))
    for member in members:
        send("POST", "/members/me/place", member["token"])

    send("PATCH", "/rules", hall, {"bidding_seconds": 20, "refusals_allowed": 0})
    bidders = members[-HEADCOUNT:]
    named = [member["id"] for member in bidders[:-1]]
    terms = {"description": "x" * 2000, "skills": SKILLS, "headcount": HEADCOUNT, "by_name": named}
    call = send("POST", "/calls", firm, terms)
    list(pool.map(lambda member: send("PUT", f"/calls/{call['id']}/bid", member["token"]), bidders))

    wait_until_filled("by hand", call, firm)
    dispatch = timed("dispatches", f"/calls/{call['id']}/dispatches", hall)["items"][0]
    assert [hire["member"] for hire in dispatch["sent"]] == [member["id"] for member in bidders]
    passed = timed("passes", "/members/me/passes", members[0]["token"])["items"][0]
    assert passed["is_refusal"] and len(passed["sent_behind"]) == HEADCOUNT
    last = timed("position", "/members/me", members[-HEADCOUNT - 1]["token"])
    assert last["place"]["position"] == MEMBERS - HEADCOUNT
    for path in ["/list", "/members", f"/dispatches/{dispatch['id']}/passes"]:
        assert timed(path.split("/")[1], f"{path}?limit=200", hall)["items"]

    # The last account to join is found behind all the others.
    send("PUT", f"/accounts/{latecomer['id']}/access", hall, {"access": "dispatcher"})
    assert [it["login"] for it in timed("dispatchers", "/dispatchers", hall)["items"]] == ["hall", "latecomer"]

    if MEMBERS == MAX_LIST:
        refused = send("POST", "/members/me/place", latecomer["token"], expect=(409,))
        assert refused["error"] == "list_full"

    # Even if the list is full, someone on a job can get back on it.
    job = timed("jobs", "/contractors/me/jobs?limit=200", firm)["items"][0]
    send("POST", f"/jobs/{job['id']}/end", firm, {"grounds": "x" * 2000})
    assert send("GET", f"/members/{job['member']}", hall)["place"]["position"] == 1

    send("PUT", f"/jobs/{job['id']}/hours/{job['sent_at'][:10]}", firm, {"hours": 7.5})
    assert timed("reports", f"/jobs/{job['id']}/reports?limit=200", firm)["items"][0]["hours"] == 7.5
    send("PATCH", "/rules", hall, {"coverage_months": 24})
    assert timed("coverage", f"/members/{job['member']}/coverage", hall)["hours"] == 7.5

    # Those who were sent return to the top, so that the list is full again.
    def end_job(member):
        job = send("GET", "/members/me", member["token"])["job"]
        if job:
            send("POST", f"/jobs/{job}/end", firm, {"grounds": "Rain"})

    list(pool.map(end_job, bidders))
    fill_from_cards(pool, hall, firm, bidders + members[:-HEADCOUNT])


settings = dict(os.environ, ADMIN_NAME="hall", ADMIN_PASSWORD=PASSWORD, STET_BEHIND_PROXY="http")
with open("server.log", "w") as log:
    server = subprocess.Popen([os.environ["PROGRAM"]], env=settings, stdout=subprocess.PIPE, stderr=log)
try:
    assert server.stdout.readline(), "the server didn't start"
    with ThreadPoolExecutor(4) as pool:
        run(pool)
finally:
    server.terminate()
    server.wait(60)
