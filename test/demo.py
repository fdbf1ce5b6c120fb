#!/usr/bin/env python3
"""Plays the README's demo: a handover, a dead battery, and then the timeline."""
from harness import DEMO, PhoneSystem, command, wait_until, worker

roster = str(DEMO / "roster.json")
assert command("check", roster) == "The roster is valid, with 1 role and 2 people.\n"

shown = []
phones = PhoneSystem(["201", "202"], shown.append)
with worker(phones, roster):
    wait_until("Ann is asked", lambda: phones.prompts and phones.forwards.get("400") == "202")
    phones.play("accept 201")
    wait_until("Ann is told", lambda: "201 shows: You have Duty porter (400) for your shift." in shown)
    phones.play("off 201")
    wait_until("Ann is relieved", lambda: "201 shows: You no longer have Duty porter (400)." in shown)

holders = [row.split("Z  ")[-1] for row in command("timeline", "state").splitlines()[1:]]
assert holders == ["not forwarded", "Bob (202), cover", "Ann (201), shift", "Bob (202), cover"], holders
