#!/usr/bin/env python3
"""Runs the built server on data that was saved when every door had a plain number.

The release at commit 7dec9dc wrote it, and gave the answers below. Winter is closed, and 9 Mill Lane
has left since. Spring is open, with three reports and a claim.
"""
import pathlib
import tarfile

from built_server import call, running

with tarfile.open(pathlib.Path(__file__).with_name("earlier_plain_numbers.tar.gz")) as archive:
    archive.extractall()


def labels(houses):
    return " ".join(f"{house['number']}{'A' * house['letter']}" for house in houses)


def doors(round_id):
    streets = call("board/one", round_id=round_id)["streets"]
    return [", ".join(f"{labels([door['house']])} {door['status']}" for door in street["doors"]) for street in streets]


def stretches(round_id):
    streets = call("board/one", round_id=round_id)["streets"]
    return [labels(home["house"] for home in stretch) for street in streets for stretch in street["stretches"]]


def reports(round_id):
    return [(report["description"], labels(report["houses"])) for report in call("reports/list", round_id=round_id)]


def check_rounds():
    (winter,), spring = call("rounds/closed"), call("board/current")["round_id"]
    assert (winter["delivered"], winter["missed"]) == (5, 7), winter
    assert doors(winter["id"]) == [
        "3 delivered, 4 missed, 5 delivered, 9 delivered, 17 missed, 17A delivered, 20 missed, 41 delivered, 43 missed, 61 missed",
        "1 missed, 2 missed",
    ]
    assert reports(winter["id"]) == [("Odd side of Mill Lane from 41 to 3, except 7 and 17", "3 5 9 17A 41")]

    assert doors(spring) == [
        "3 delivered, 4 missed, 5 delivered, 17 claimed, 17A delivered, 20 missed, 41 claimed, 43 missed, 61 missed",
        "1 missed, 2 missed",
    ]
    assert stretches(spring) == ["43 61", "4 20", "1", "2"]
    assert reports(spring) == [
        ("Both sides of Mill Lane from 3 to 5, except 4", "3 5"),
        ("Even side of Mill Lane from 2 to 20", "4 20"),
        ("17A Mill Lane", "17A"),
    ]
    assert [labels(claim["houses"]) for claim in call("claims/list")] == ["17 41"]

    details = call("households/list")[2]["details"]
    assert (details["name"], details["note"]) == ("Mr Elm", "Side gate"), details


# The first start converts the data, and the second reads what that left.
for _ in range(2):
    with running():
        check_rounds()

with running():
    mill = call("board/current")["streets"][0]["id"]
    call("households/add", street_id=mill, number="", label="The Old Chapel", details={"name": "Mr Oak", "place": "3"})
    first_three = [(door["house"]["name"], door["status"]) for door in call("board/current")["streets"][0]["doors"][:3]]
    assert first_three == [("", "delivered"), ("The Old Chapel", "missed"), ("", "missed")], first_three
