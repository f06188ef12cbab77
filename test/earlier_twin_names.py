#!/usr/bin/env python3
"""Runs the built server on data that was saved before names, exceptions and newcomers had their rules.

The release at commit c8ab568 wrote it. Mill Lane had subscribers at 3, 5, 17 and 41 when Spring
opened, and 7 joined later. Two volunteers are called Ann, and one has reported with 17 excepted twice.
"""
import pathlib
import tarfile

from built_server import call, houses, running, sign_in

with tarfile.open(pathlib.Path(__file__).with_name("earlier_twin_names.tar.gz")) as archive:
    archive.extractall()

with running(secretary="second@example.com"):
    names = [person["name"] for person in call("people/list")]
    assert names == ["The secretary", "Ann", "Ann", "The secretary 2"], names

    board = call("board/current")
    round_id, street = board["round_id"], board["streets"][0]
    assert [door["house"]["number"] for door in street["doors"] if door["is_new"]] == [7]

    for email, door, respelled in [("ann@example.com", 5, "ANN"), ("twin@example.com", 41, "ann")]:
        sign_in(email)
        walk = {"side": "odd", "from": {"number": door}, "to": {"number": door}}
        shown = {"houses": houses([door]), "last_serial": street["last_serial"]}
        call("reports/add", round_id=round_id, street_id=street["id"], walk=walk, shown=shown, remark="")
        call("account/rename", name={"was": "Ann", "now": respelled})

    reports = [(report["author"], report["description"]) for report in call("reports/list", round_id=round_id)]
    assert reports == [
        ("ann", "41 Mill Lane"),
        ("ANN", "5 Mill Lane"),
        ("ANN", "Odd side of Mill Lane from 3 to 17, except 17, 17 and 5"),
    ], reports
