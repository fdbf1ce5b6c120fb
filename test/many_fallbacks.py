#!/usr/bin/env python3
"""With 2,000 staff, 200 roles fall back on each other in one ring, and then on a desk that's refused."""
from big_roster import ROLES, handsets, lines_in, numbers, role, save_roster, staff
from harness import PhoneSystem, command, wait_until, worker

ring = numbers[1:] + numbers[:1]


def set_fallbacks(fallbacks, is_last_covered):
    roles = [role(index, fallback=fallback) for index, fallback in enumerate(fallbacks)]
    save_roster(staff(on_standby=[ROLES - 1] if is_last_covered else []), roles)


class FussyPhones(PhoneSystem):
    refused = "555"

    def respond(self, route, body):
        return (403, {}) if body.get("to") == self.refused else super().respond(route, body)


def go_to(lines):
    return lines_in(phones) == lines


def count(words):
    return sum(line.startswith(f"{cover} shows: ") and words in line for line in list(shown))


shown, cover = [], handsets[ROLES - 1]
phones = FussyPhones(handsets, shown.append)
set_fallbacks(ring, is_last_covered=True)
with worker(phones, "roster.json"):
    wait_until("every number leads to the last", lambda: go_to(ring[:-1] + [cover]))
    wait_until("its cover is told of them all", lambda: count("as its fallback") == ROLES - 1)
    set_fallbacks(ring, is_last_covered=False)
    wait_until("the ring ends at the switchboard", lambda: go_to(ring[:-1] + ["100"]))
    wait_until("the cover is told that they've gone", lambda: count("no longer") == ROLES)

    set_fallbacks(["555"] * ROLES, is_last_covered=False)
    wait_until("the switchboard stands in for the desk", lambda: go_to(["100"] * ROLES), 120)
    set_fallbacks(["555"] * ROLES, is_last_covered=True)
    wait_until("cover doesn't wait for the refusals", lambda: go_to(["100"] * (ROLES - 1) + [cover]))
    phones.refused = "none"
    wait_until("the desk gets the rest", lambda: go_to(["555"] * (ROLES - 1) + [cover]))

assert command("timeline", "state").count(f"({cover}), fallback") == ROLES - 1
