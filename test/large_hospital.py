#!/usr/bin/env python3
"""200 roles, 2,000 staff and 90 days of shifts. Then every holder swaps to the next one's role."""
import datetime

from big_roster import ROLES, STAFF, handsets, lines_in, names, role, save_roster, staff
from harness import PhoneSystem, command, wait_until, worker

NOW = datetime.datetime.now(datetime.timezone.utc)


def period(start, end):
    return {name: (NOW + datetime.timedelta(hours=hours)).isoformat() for name, hours in [("start", start), ("end", end)]}


def busy_role(index):
    # Person `index` has the current shift.
    return role(
        index,
        qualified=[names[person] for person in range(STAFF) if (person - index) % ROLES < 10],
        shifts=[{"person": names[(index + ROLES * n) % STAFF], **period(8 * n - 4, 8 * n + 4)} for n in range(-90, 180)],
        swaps=[{"id": str(n), "person": names[index], **period(24 * n + 6, 24 * n + 8)} for n in range(-30, 60)],
    )


breaks = [period(24 * n + 2, 24 * n + 3) for n in range(-10, 20)]
people = [{**person, "breaks": breaks} for person in staff()]
roles = [busy_role(index) for index in range(ROLES)]


class EagerPhones(PhoneSystem):
    overloaded = False

    def respond(self, route, body):
        for prompt in self.prompts.values():
            prompt["answer"] = "accepted"
        return super().respond(route, body)

    def forward(self, number, to):
        self.overloaded |= to != "100" and to in self.forwards.values()
        super().forward(number, to)


def is_moved_on_by(places):
    return lines_in(phones) == handsets[places:ROLES] + handsets[:places]


save_roster(people, roles)
phones = EagerPhones(handsets, show=lambda _: None)
with worker(phones, "roster.json"):
    wait_until("every shift is taken", lambda: is_moved_on_by(0), 150)
    for index, each in enumerate(roles):
        each["swaps"].append({"id": "ring", "person": names[(index + 1) % ROLES], **period(-1, 1)})
    save_roster(people, roles)
    wait_until("every swap is made", lambda: is_moved_on_by(1), 150)
    revision = phones.revision

assert not phones.overloaded and phones.revision == revision
assert command("timeline", "state").count(", shift") == ROLES
