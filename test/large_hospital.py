#!/usr/bin/env python3
"""200 roles, 2,000 staff and 90 days of shifts. Then every holder swaps to the next one's role."""
import datetime
import json
import os

from harness import PhoneSystem, command, wait_until, worker

ROLES, STAFF = 200, 2000
NOW = datetime.datetime.now(datetime.timezone.utc)


def period(start, end):
    return {name: (NOW + datetime.timedelta(hours=hours)).isoformat() for name, hours in [("start", start), ("end", end)]}


def name(person):
    return f"Person {person % STAFF}"


def handset(person):
    return str(20000 + person)


def role(index):
    # Person `index` has the current shift.
    return {
        "name": f"Role {index}",
        "number": str(4000 + index),
        "qualified": [name(person) for person in range(STAFF) if (person - index) % ROLES < 10],
        "shifts": [{"person": name(index + ROLES * n), **period(8 * n - 4, 8 * n + 4)} for n in range(-90, 180)],
        "swaps": [{"id": str(n), "person": name(index), **period(24 * n + 6, 24 * n + 8)} for n in range(-30, 60)],
    }


roster = {
    "switchboard": "100",
    "staff": [
        {"name": name(p), "handset": handset(p), "breaks": [period(24 * n + 2, 24 * n + 3) for n in range(-10, 20)]}
        for p in range(STAFF)
    ],
    "roles": [role(index) for index in range(ROLES)],
}


def save_roster():
    with open("roster.new", "w") as file:
        json.dump(roster, file)
    os.replace("roster.new", "roster.json")


class EagerPhones(PhoneSystem):
    overloaded = False

    def respond(self, route, body):
        for prompt in self.prompts.values():
            prompt["answer"] = "accepted"
        return super().respond(route, body)

    def forward(self, number, to):
        self.overloaded |= to != "100" and to in self.forwards.values()
        super().forward(number, to)


def is_moved_on_by(places):
    return all(phones.forwards.get(str(4000 + i)) == handset((i + places) % ROLES) for i in range(ROLES))


save_roster()
phones = EagerPhones(map(handset, range(STAFF)), show=lambda _: None)
with worker(phones, "roster.json"):
    wait_until("every shift is taken", lambda: is_moved_on_by(0), 150)
    for index, each in enumerate(roster["roles"]):
        each["swaps"].append({"id": "ring", "person": name((index + 1) % ROLES), **period(-1, 1)})
    save_roster()
    wait_until("every swap is made", lambda: is_moved_on_by(1), 150)
    revision = phones.revision

assert not phones.overloaded and phones.revision == revision
assert command("timeline", "state").count(", shift") == ROLES
