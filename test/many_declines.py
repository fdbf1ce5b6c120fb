#!/usr/bin/env python3
"""With 200 roles and 2,000 staff, everyone but the coordinator declines, and is then asked again."""
import json

from harness import PhoneSystem, wait_until, worker

ROLES, STAFF = 200, 2000
ALWAYS = {"start": "2025-01-01T00:00:00Z", "end": "2099-01-01T00:00:00Z"}
names = [f"Person {person}" for person in range(STAFF)]
handsets = [str(20000 + person) for person in range(STAFF)]
numbers = [str(4000 + index) for index in range(ROLES)]
coordinator, others = handsets[0], handsets[1:ROLES]

roster = {
    "switchboard": "100",
    "coordinator": "Role 4000",
    "staff": [{"name": name, "handset": handset} for name, handset in zip(names, handsets)],
    "roles": [
        {"name": f"Role {number}", "number": number, "qualified": [name], "shifts": [{"person": name, **ALWAYS}]}
        for number, name in zip(numbers, names)
    ],
}

with open("roster.json", "w") as file:
    json.dump(roster, file)

shown = []
phones = PhoneSystem(handsets, shown.append)


def count(start, words=""):
    return sum(line.startswith(f"{coordinator} {start}") and words in line for line in list(shown))


def everyone(verb):
    wait_until("everyone is asked", lambda: sorted(p["handset"] for p in list(phones.prompts.values())) == others)
    for handset in others:
        phones.play(f"{verb} {handset}")


with worker(phones, "roster.json"):
    wait_until("the coordinator is asked", lambda: count("asks: Take"))
    phones.play(f"accept {coordinator}")
    wait_until("the coordinator has their number", lambda: phones.forwards.get("4000") == coordinator)

    everyone("decline")
    wait_until("every decline is alerted", lambda: count("shows: Alert", "declined") == len(others))
    wait_until("every offer is made", lambda: count("asks: Ask") == len(others))
    phones.play(f"accept {coordinator}")
    wait_until("every decline is cleared", lambda: count("shows: Cleared", "declined") == len(others))

    everyone("accept")
    wait_until("every shift is taken", lambda: [phones.forwards.get(number) for number in numbers[1:]] == others)

assert count("shows: Alert", "declined") == count("shows: Cleared", "declined") == len(others)
