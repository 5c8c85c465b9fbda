#!/usr/bin/env python3
"""Has six members divide the largest pot among the most categories on the built server, with no
limits and then with limits on each, and compares each plan with one that's worked out here in exact
fractions. In the last budget, the limits are loosened many times once the divisions are in."""
import json
import os
import random
import re
import statistics
import subprocess
import tempfile
import time
import urllib.request
import uuid
from fractions import Fraction
from pathlib import Path

POT, CATEGORY_COUNT, PASSWORD = 1_000_000_000, 24, "a-long-password"
URL = os.environ["URL"].rstrip("/")


class Person:
    def __init__(self):
        self.cookie = ""

    def call(self, export, **arguments):
        headers = {
            "content-type": "application/json",
            "origin": URL,
            "cookie": self.cookie,
            "idempotency-key": str(uuid.uuid4()),
        }
        request = urllib.request.Request(f"{URL}/_calls/{export}", json.dumps(arguments).encode(), headers)
        with urllib.request.urlopen(request, timeout=30) as reply:
            if cookies := reply.headers.get_all("set-cookie"):
                self.cookie = "; ".join(cookie.split(";")[0] for cookie in cookies)
            return json.loads(reply.read() or "null")


def eventually(find):
    for _ in range(600):
        if found := find():
            return found
        time.sleep(0.05)
    raise TimeoutError("the server didn't get there in 30 seconds")


def is_serving():
    try:
        return urllib.request.urlopen(f"{URL}/healthz", timeout=5).status == 200
    except OSError:
        return False


def signed_in(email):
    person = Person()
    person.call("account/sign_in", email=email, password=PASSWORD)
    return person


def invited(admin, log, number):
    email = f"member{number}@example.com"
    admin.call("people/invite", name=f"Member {number}", email=email, role="member")
    [code] = eventually(lambda: re.findall(r"/reset#([\w.~-]+)", log.read_text())[number:])
    Person().call("reset/set_password", code=code, password=PASSWORD)
    return signed_in(email)


def random_division(generator):
    cuts = [0, *sorted(generator.randrange(POT) for _ in range(CATEGORY_COUNT - 1)), POT]
    return [end - start for start, end in zip(cuts, cuts[1:])]


def expected_plan(divisions):
    middles = [statistics.median(map(Fraction, amounts)) for amounts in zip(*divisions)]
    return rounded([POT * middle / sum(middles) for middle in middles])


def rounded(shares):
    plan = [int(share) for share in shares]
    by_remainder = sorted(range(CATEGORY_COUNT), key=lambda i: -(shares[i] % 1))
    for i in by_remainder[: POT - sum(plan)]:
        plan[i] += 1
    return plan


def expected_limited_plan(divisions, limits):
    """Holds whichever side is further past its limits, until nothing is."""
    middles = [statistics.median(map(Fraction, amounts)) for amounts in zip(*divisions)]
    held = {}
    while True:
        free = [i for i in range(CATEGORY_COUNT) if i not in held]
        factor = (POT - sum(held.values())) / sum(middles[i] for i in free)
        below = {i: limits[i][0] for i in free if factor * middles[i] < limits[i][0]}
        above = {i: limits[i][1] for i in free if factor * middles[i] > limits[i][1]}
        if not below and not above:
            break
        held |= max(below, above, key=lambda side: sum(abs(factor * middles[i] - side[i]) for i in side))

    assert len(held) > 4, "more than the fixed costs should be held"
    return rounded([held.get(i, factor * middle) for i, middle in enumerate(middles)])


def proposal_with(limits):
    categories = [{"id": i, "name": f"Category {i}"} for i in range(CATEGORY_COUNT)]
    entries = [{"category_id": i, "least": least, "most": most} for i, (least, most) in enumerate(limits)]
    return {"title": "Large", "pot": POT, "categories": categories, "limits": entries}


def plan_from(admin, members, divisions, limits, edits=()):
    budget_id = admin.call("treasury/open", proposal=proposal_with(limits))
    for member, amounts in zip(members, divisions):
        member.call("divisions/hand_in", id=budget_id, revision=1, amounts=amounts)

    for was, now in zip([limits, *edits], edits):
        admin.call("treasury/change", id=budget_id, edited={"was": proposal_with(was), "now": proposal_with(now)})

    admin.call("closing/close", seen={"id": budget_id, "revision": 1 + len(edits), "division_count": len(divisions)})
    return admin.call("budgets/one", id=budget_id)["outcome"]["tally"]["plan"]


def play(log):
    eventually(is_serving)
    admin = signed_in("admin@example.com")
    members = [invited(admin, log, number) for number in range(6)]
    generator = random.Random(2027)
    divisions = [random_division(generator) for _ in members]
    plan = plan_from(admin, members, divisions, [])
    assert plan == expected_plan(divisions), plan

    # The first four are fixed costs. The next ten get the narrowest limits that these divisions keep
    # to, and are nearly agreed on, so that scaling takes them past those.
    for amounts in divisions:
        for i in range(14):
            amounts[i] = 9_999_999 + i + (generator.randrange(5 ** (i - 3)) if i >= 4 else 0)
        cuts = sorted(generator.randrange(POT - sum(amounts[:14])) for _ in range(9))
        amounts[14:] = [end - start for start, end in zip([0, *cuts], [*cuts, POT - sum(amounts[:14])])]
    limits = [(min(given), max(given) if i < 14 else POT) for i, given in enumerate(zip(*divisions))]
    plan = plan_from(admin, members, divisions, limits)
    assert plan == expected_limited_plan(divisions, limits), plan

    edits = [[(least - step, min(most + step, POT)) for least, most in limits] for step in range(1, 101)]
    plan = plan_from(admin, members, divisions, limits, edits)
    assert plan == expected_limited_plan(divisions, edits[-1]), plan


with tempfile.TemporaryDirectory() as folder:
    log = Path(folder, "log")
    settings = {"DATA": f"{folder}/data", "SMTP": "log", "ADMIN_EMAIL": "admin@example.com", "ADMIN_PASSWORD": PASSWORD}
    server = subprocess.Popen(os.environ["PROGRAM"], env=os.environ | settings, stderr=log.open("w"))
    try:
        play(log)
    finally:
        server.terminate()
        server.wait()
