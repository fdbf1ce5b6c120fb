#!/usr/bin/env python3
"""With 2,000 staff, 200 roles fall back on each other in one ring, and then on a desk that's refused."""
import json
import os

from harness import PhoneSystem, command, wait_until, worker

ROLES, STAFF = 200, 2000
ALWAYS = {"start": "2025-01-01T00:00:00Z", "end": "2099-01-01T00:00:00Z"}
names = [f"Person {person}" for person in range(STAFF)]
handsets = [str(20000 + person) for person in range(STAFF)]
numbers = [str(4000 + index) for index in range(ROLES)]
ring = numbers[1:] + numbers[:1]


def save_roster(fallbacks, is_last_covered):
    roster = {
        "switchboard": "100",
        "staff": [{"name": name, "handset": handset} for name, handset in zip(names, handsets)],
        "roles": [
            {"name": f"Role {number}", "number": number, "fallback": fallback, "qualified": [name]}
            for number, fallback, name in zip(numbers, fallbacks, names)
        ],
    }
    roster["staff"][ROLES - 1]["standby"] = [ALWAYS] if is_last_covered else []
    with open("roster.new", "w") as file:
        json.dump(roster, file)
    os.replace("roster.new", "roster.json")


class FussyPhones(PhoneSystem):
    refused = "555"

    def respond(self, route, body):
        return (403, {}) if body.get("to") == self.refused else super().respond(route, body)


def go_to(lines):
    return [phones.forwards.get(number) for number in numbers] == lines


def count(words):
    return sum(line.startswith(f"{cover} shows: ") and words in line for line in list(shown))


shown, cover = [], handsets[ROLES - 1]
phones = FussyPhones(handsets, shown.append)
save_roster(ring, is_last_covered=True)
with worker(phones, "roster.json"):
    wait_until("every number leads to the last", lambda: go_to(ring[:-1] + [cover]))
    wait_until("its cover is told of them all", lambda: count("as its fallback") == ROLES - 1)
    save_roster(ring, is_last_covered=False)
    wait_until("the ring ends at the switchboard", lambda: go_to(ring[:-1] + ["100"]))
    wait_until("the cover is told that they've gone", lambda: count("no longer") == ROLES)

    save_roster(["555"] * ROLES, is_last_covered=False)
    wait_until("the switchboard stands in for the desk", lambda: go_to(["100"] * ROLES), 120)
    save_roster(["555"] * ROLES, is_last_covered=True)
    wait_until("cover doesn't wait for the refusals", lambda: go_to(["100"] * (ROLES - 1) + [cover]))
    phones.refused = "none"
    wait_until("the desk gets the rest", lambda: go_to(["555"] * (ROLES - 1) + [cover]))

assert command("timeline", "state").count(f"({cover}), fallback") == ROLES - 1
