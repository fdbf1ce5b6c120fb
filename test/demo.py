#!/usr/bin/env python3
"""Plays the README's demo: a handover, a dead battery, and then the timeline."""
import os

from harness import DEMO, PhoneSystem, command, wait_until, worker

roster = str(DEMO / "roster.json")
assert command("check", roster) == "The roster is valid, with 1 role and 2 people.\n"

shown = []
phones = PhoneSystem(["201", "202"], shown.append)


def wait_for(what, *lines):
    """Expects just these lines since the last call, in any order."""
    wait_until(what, lambda: len(shown) >= len(lines))
    assert sorted(shown) == sorted(lines), shown
    shown.clear()


os.environ["TZ"] = "UTC"
with worker(phones, roster):
    wait_for(
        "Ann is asked",
        "400 is forwarded to 202",
        "202 shows: You have Duty porter (400) as cover.",
        "201 asks: Take Duty porter (400) for your shift, from Wed 08:00?",
    )
    phones.play("accept 201")
    wait_for(
        "Ann is told",
        "400 is forwarded to 201",
        "202 shows: You no longer have Duty porter (400).",
        "201 shows: You have Duty porter (400) for your shift.",
    )
    phones.play("off 201")
    wait_for(
        "Ann is relieved",
        "400 is forwarded to 202",
        "201 shows: You no longer have Duty porter (400).",
        "202 shows: You have Duty porter (400) as cover.",
    )

holders = [row.split("Z  ")[-1] for row in command("timeline", "state").splitlines()[1:]]
assert holders == ["not forwarded", "Bob (202), cover", "Ann (201), shift", "Bob (202), cover"], holders
