#!/usr/bin/env python3
"""Every list that a plan looks through is long at once, and every shift has to be taken up promptly.

All 2,000 staff are qualified for all 200 roles. 500 are on standby, and 500 forward their handsets.
large_hospital.py has the long lists of shifts, swaps and breaks.
"""
import json

from harness import PhoneSystem, wait_until, worker

ROLES, STAFF = 200, 2000
ALWAYS = {"start": "2025-01-01T00:00:00Z", "end": "2099-01-01T00:00:00Z"}
names = [f"Person {person}" for person in range(STAFF)]
handsets = [str(20000 + person) for person in range(STAFF)]
numbers = [str(4000 + index) for index in range(ROLES)]

roster = {
    "switchboard": "100",
    "staff": [{"name": name, "handset": handset} for name, handset in zip(names, handsets)],
    "roles": [
        {"name": f"Role {number}", "number": number, "qualified": names[::-1], "shifts": [{"person": name, **ALWAYS}]}
        for number, name in zip(numbers, names)
    ],
}

for person in roster["staff"][-500:]:
    person["standby"] = [ALWAYS]

with open("roster.json", "w") as file:
    json.dump(roster, file)

phones = PhoneSystem(handsets, show=lambda _: None)
phones.forwards = {handset: "100" for handset in handsets[500:1000]}


def is_every_shift_taken():
    with phones.lock:
        for prompt in phones.prompts.values():
            prompt["answer"] = "accepted"
        return [phones.forwards.get(number) for number in numbers] == handsets[:ROLES]


with worker(phones, "roster.json"):
    wait_until("every shift is taken", is_every_shift_taken, 90)
