#!/usr/bin/env python3
"""Every list that a plan looks through is long at once, and every shift has to be taken up promptly.

All 2,000 staff are qualified for all 200 roles. 500 are on standby, and 500 forward their handsets.
large_hospital.py has the long lists of shifts, swaps and breaks.
"""
from big_roster import ROLES, STAFF, endless_shift, handsets, lines_in, names, role, save_roster, staff
from harness import PhoneSystem, wait_until, worker

roles = [role(index, qualified=names[::-1], shifts=[endless_shift(index)]) for index in range(ROLES)]
save_roster(staff(on_standby=range(STAFF - 500, STAFF)), roles)

phones = PhoneSystem(handsets, show=lambda _: None)
phones.forwards = {handset: "100" for handset in handsets[500:1000]}


def is_every_shift_taken():
    with phones.lock:
        for prompt in phones.prompts.values():
            prompt["answer"] = "accepted"
        return lines_in(phones) == handsets[:ROLES]


with worker(phones, "roster.json"):
    wait_until("every shift is taken", is_every_shift_taken, 90)
