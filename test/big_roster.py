"""The largest hospital that the scripts run: 2,000 staff and 200 roles."""
import json
import os

ROLES, STAFF = 200, 2000
ALWAYS = {"start": "2025-01-01T00:00:00Z", "end": "2099-01-01T00:00:00Z"}
names = [f"Person {person}" for person in range(STAFF)]
handsets = [str(20000 + person) for person in range(STAFF)]
numbers = [str(4000 + index) for index in range(ROLES)]


def staff(on_standby=()):
    """Takes the positions of those who are always on standby."""
    people = [{"name": name, "handset": handset} for name, handset in zip(names, handsets)]
    for person in on_standby:
        people[person]["standby"] = [ALWAYS]
    return people


def role(index, **fields):
    """Only person `index` is qualified for it, unless the fields say otherwise."""
    return {"name": f"Role {numbers[index]}", "number": numbers[index], "qualified": [names[index]], **fields}


def endless_shift(person):
    return {"person": names[person], **ALWAYS}


def save_roster(people, roles, **fields):
    """Replaces roster.json whole, so that a running worker never reads half of it."""
    with open("roster.new", "w") as file:
        json.dump({"switchboard": "100", "staff": people, "roles": roles, **fields}, file)
    os.replace("roster.new", "roster.json")


def lines_in(phones):
    """Returns where each role's number is forwarded."""
    return [phones.forwards.get(number) for number in numbers]
