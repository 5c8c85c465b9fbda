#!/usr/bin/env python3
"""Has six members divide the largest pot among the most categories on the built server, and
compares the plan with one that's worked out here in exact fractions."""
import json
import os
import random
import re
import statistics
import subprocess
import tempfile
import time
import urllib.request
import uuid
from fractions import Fraction
from pathlib import Path

POT, CATEGORY_COUNT, PASSWORD = 1_000_000_000, 24, "a-long-password"
URL = os.environ["URL"].rstrip("/")


class Person:
    def __init__(self):
        self.cookie = ""

    def call(self, export, **arguments):
        headers = {
            "content-type": "application/json",
            "origin": URL,
            "cookie": self.cookie,
            "idempotency-key": str(uuid.uuid4()),
        }
        request = urllib.request.Request(f"{URL}/_calls/{export}", json.dumps(arguments).encode(), headers)
        with urllib.request.urlopen(request, timeout=30) as reply:
            if cookies := reply.headers.get_all("set-cookie"):
                self.cookie = "; ".join(cookie.split(";")[0] for cookie in cookies)
            return json.loads(reply.read() or "null")


def eventually(find):
    for _ in range(600):
        if found := find():
            return found
        time.sleep(0.05)
    raise TimeoutError("the server didn't get there in 30 seconds")


def is_serving():
    try:
        return urllib.request.urlopen(f"{URL}/healthz", timeout=5).status == 200
    except OSError:
        return False


def signed_in(email):
    person = Person()
    person.call("account/sign_in", email=email, password=PASSWORD)
    return person


def invited(admin, log, number):
    email = f"member{number}@example.com"
    admin.call("people/invite", name=f"Member {number}", email=email, role="member")
    [code] = eventually(lambda: re.findall(r"/reset#([\w.~-]+)", log.read_text())[number:])
    Person().call("reset/set_password", code=code, password=PASSWORD)
    return signed_in(email)


def random_division(generator):
    cuts = [0, *sorted(generator.randrange(POT) for _ in range(CATEGORY_COUNT - 1)), POT]
    return [end - start for start, end in zip(cuts, cuts[1:])]


def expected_plan(divisions):
    middles = [statistics.median(map(Fraction, amounts)) for amounts in zip(*divisions)]
    shares = [POT * middle / sum(middles) for middle in middles]
    plan = [int(share) for share in shares]
    by_remainder = sorted(range(CATEGORY_COUNT), key=lambda i: -(shares[i] % 1))
    for i in by_remainder[: POT - sum(plan)]:
        plan[i] += 1
    return plan


def play(log):
    eventually(is_serving)
    admin = signed_in("admin@example.com")
    categories = [{"id": i, "name": f"Category {i}"} for i in range(CATEGORY_COUNT)]
    budget_id = admin.call("treasury/open", proposal={"title": "Large", "pot": POT, "categories": categories})

    generator = random.Random(2027)
    divisions = [random_division(generator) for _ in range(6)]
    for number, amounts in enumerate(divisions):
        invited(admin, log, number).call("divisions/hand_in", id=budget_id, revision=1, amounts=amounts)

    admin.call("closing/close", seen={"id": budget_id, "revision": 1, "division_count": len(divisions)})
    plan = admin.call("budgets/one", id=budget_id)["outcome"]["tally"]["plan"]
    assert plan == expected_plan(divisions), plan


with tempfile.TemporaryDirectory() as folder:
    log = Path(folder, "log")
    settings = {"DATA": f"{folder}/data", "SMTP": "log", "ADMIN_EMAIL": "admin@example.com", "ADMIN_PASSWORD": PASSWORD}
    server = subprocess.Popen(os.environ["PROGRAM"], env=os.environ | settings, stderr=log.open("w"))
    try:
        play(log)
    finally:
        server.terminate()
        server.wait()
