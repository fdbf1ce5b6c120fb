#!/usr/bin/env python3
"""With 2,000 staff, 199 roles lose their holders together, and their shared fallback hangs."""
import json
import os
import time

from harness import PhoneSystem, wait_until, worker

ROLES, STAFF = 200, 2000
ALWAYS = {"start": "2025-01-01T00:00:00Z", "end": "2099-01-01T00:00:00Z"}
names = [f"Person {person}" for person in range(STAFF)]
handsets = [str(20000 + person) for person in range(STAFF)]
numbers = [str(4000 + index) for index in range(ROLES)]


def save_roster(at_work):
    roster = {
        "switchboard": "100",
        "staff": [{"name": name, "handset": handset} for name, handset in zip(names, handsets)],
        "roles": [
            {"name": f"Role {number}", "number": number, "fallback": "555", "qualified": [name]}
            for number, name in zip(numbers, names)
        ],
    }
    roster["roles"][-1]["qualified"].append(names[ROLES])
    for person in at_work:
        roster["staff"][person]["standby"] = [ALWAYS]
    with open("roster.new", "w") as file:
        json.dump(roster, file)
    os.replace("roster.new", "roster.json")


class HangingPhones(PhoneSystem):
    hanging = "555"

    def respond(self, route, body):
        if body.get("to") != self.hanging:
            return super().respond(route, body)
        self.lock.release()  # Other calls are answered meanwhile.
        time.sleep(6)
        self.lock.acquire()
        return 504, {}


def go_to(lines):
    return [phones.forwards.get(number) for number in numbers] == lines


def count_warnings():
    with open("worker.log") as log:
        return log.read().count("should be forwarded to 555, but goes to 100")


phones = HangingPhones(handsets, show=lambda _: None)
save_roster(range(ROLES))
with worker(phones, "roster.json"):
    wait_until("every role is covered", lambda: go_to(handsets[:ROLES]))
    save_roster([ROLES])
    wait_until("every number has moved", lambda: go_to(["100"] * (ROLES - 1) + [handsets[ROLES]]), 30)
    wait_until("each has its warning", lambda: count_warnings() == ROLES - 1)
    phones.hanging = "none"
    wait_until("the fallback gets them", lambda: go_to(["555"] * (ROLES - 1) + [handsets[ROLES]]))
