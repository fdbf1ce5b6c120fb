#!/usr/bin/env python3
"""With 200 roles and 2,000 staff, everyone but the coordinator declines, and is then asked again."""
from big_roster import ROLES, endless_shift, handsets, lines_in, role, save_roster, staff
from harness import PhoneSystem, wait_until, worker

coordinator, others = handsets[0], handsets[1:ROLES]
roles = [role(index, shifts=[endless_shift(index)]) for index in range(ROLES)]
save_roster(staff(), roles, coordinator="Role 4000")

shown = []
phones = PhoneSystem(handsets, shown.append)


def count(start, words=""):
    return sum(line.startswith(f"{coordinator} {start}") and words in line for line in list(shown))


def everyone(verb):
    wait_until("everyone is asked", lambda: sorted(p["handset"] for p in list(phones.prompts.values())) == others)
    for handset in others:
        phones.play(f"{verb} {handset}")


with worker(phones, "roster.json"):
    wait_until("the coordinator is asked", lambda: count("asks: Take"))
    phones.play(f"accept {coordinator}")
    wait_until("the coordinator has their number", lambda: phones.forwards.get("4000") == coordinator)

    everyone("decline")
    wait_until("every decline is alerted", lambda: count("shows: Alert", "declined") == len(others))
    wait_until("every offer is made", lambda: count("asks: Ask") == len(others))
    phones.play(f"accept {coordinator}")
    wait_until("every decline is cleared", lambda: count("shows: Cleared", "declined") == len(others))

    everyone("accept")
    wait_until("every shift is taken", lambda: lines_in(phones)[1:] == others)

assert count("shows: Alert", "declined") == count("shows: Cleared", "declined") == len(others)
