#!/usr/bin/env python3
"""Runs the built server for a village of 4,000 subscribers, and kills it in the middle of a round."""
from built_server import call, houses, running

STREETS, DOORS, EARLIER_ISSUES = 40, 100, 40


def open_round(title):
    return call("rounds/open", issue={"title": title, "due": "2999-01-01"})


def fill_village():
    lines = [f"{door} Street {street}, Mrs Ash" for street in range(STREETS) for door in range(1, DOORS + 1)]
    assert call("importing/add_list", text="\n".join(lines)) == STREETS * DOORS
    for issue in range(EARLIER_ISSUES):
        call("rounds/close", id=open_round(f"No. {issue}"))

    round_id = open_round("Spring")
    call("rounds/close", id=round_id)
    reopening = call("rounds/reopening", id=round_id)
    assert (reopening["joined"], reopening["left"]) == (0, 0), reopening
    call("rounds/reopen", seen=reopening)

    walk = {"side": "odd", "from": {"number": 3}, "to": {"number": 41}, "exceptions": houses([17] * 50_000)}
    doors = houses(number for number in range(3, 42, 2) if number != 17)
    for street in call("board/current")["streets"]:
        shown = {"houses": doors, "last_serial": street["last_serial"]}
        call("reports/add", round_id=round_id, street_id=street["id"], walk=walk, shown=shown, remark="")
        call("claims/add", round_id=round_id, street_id=street["id"], houses=houses([2, 4, 6]))


def check_village():
    statuses = [door["status"] for street in call("board/current")["streets"] for door in street["doors"]]
    counts = [statuses.count(status) for status in ("delivered", "claimed", "missed")]
    assert counts == [STREETS * 19, STREETS * 3, STREETS * 78], counts
    assert [issue["missed"] for issue in call("rounds/closed")] == [STREETS * DOORS] * EARLIER_ISSUES
    reports = call("reports/list", round_id=call("board/current")["round_id"])
    assert [report["description"].endswith("to 41, except 17") for report in reports] == [True] * STREETS
    assert len(call("households/list")) == STREETS * DOORS


for stage in (fill_village, check_village):
    with running():
        stage()
