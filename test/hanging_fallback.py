#!/usr/bin/env python3
"""With 2,000 staff, 199 roles lose their holders together, and their shared fallback hangs."""
import time

from big_roster import ROLES, handsets, lines_in, names, role, save_roster, staff
from harness import PhoneSystem, wait_until, worker

roles = [role(index, fallback="555") for index in range(ROLES)]
roles[-1]["qualified"].append(names[ROLES])


class HangingPhones(PhoneSystem):
    hanging = "555"

    def respond(self, route, body):
        if body.get("to") != self.hanging:
            return super().respond(route, body)
        self.lock.release()  # Other calls are answered meanwhile.
        time.sleep(6)
        self.lock.acquire()
        return 504, {}


def go_to(lines):
    return lines_in(phones) == lines


def count_warnings():
    with open("worker.log") as log:
        return log.read().count("should be forwarded to 555, but goes to 100")


phones = HangingPhones(handsets, show=lambda _: None)
save_roster(staff(on_standby=range(ROLES)), roles)
with worker(phones, "roster.json"):
    wait_until("every role is covered", lambda: go_to(handsets[:ROLES]))
    save_roster(staff(on_standby=[ROLES]), roles)
    wait_until("every number has moved", lambda: go_to(["100"] * (ROLES - 1) + [handsets[ROLES]]), 30)
    wait_until("each has its warning", lambda: count_warnings() == ROLES - 1)
    phones.hanging = "none"
    wait_until("the fallback gets them", lambda: go_to(["555"] * (ROLES - 1) + [handsets[ROLES]]))
