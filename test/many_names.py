#!/usr/bin/env python3
"""Runs the built server for a street of 4,000 houses with the longest names, and 4,000 flats."""
import urllib.parse
from built_server import URL, call, client, running

COUNT = 4000
names = [f"The Old Methodist Chapel and School {i:04}" for i in range(COUNT)]
named = [{"number": 0, "name": name} for name in names]

with running():
    lines = [f"{name} (after {i + 1}), Long Road, Mrs Ash" for i, name in enumerate(names)]
    lines += [f"Flat {i}, 9 Long Road, Mr Oak" for i in range(COUNT)]
    assert call("importing/add_list", text="\n".join(lines), has_names=True) == 2 * COUNT
    assert call("importing/add_list", text="\n".join(lines).upper(), has_names=True) == 0

    round_id = call("rounds/open", issue={"title": "Spring", "due": "2999-01-01"})
    (street,) = call("board/current")["streets"]

    # A reload sends the report form's address, which has all of its exceptions.
    form = {"street": street["id"], "side": "both", "from": names[0], "to": names[-1], "except": ", ".join(names[1:-1])}
    with client.open(f"{URL}/walk/{round_id}?{urllib.parse.urlencode(form)}", timeout=60) as reply:
        assert reply.status == 200

    walk = {"side": "both", "from": named[-1], "to": named[0], "exceptions": named[1:-1] * 5 + [{"number": 9}]}
    shown = {"houses": [named[0], named[-1]], "last_serial": street["last_serial"]}
    call("reports/add", round_id=round_id, street_id=street["id"], walk=walk, shown=shown, remark="")

with running():
    (street,) = call("board/current")["streets"]
    assert [door["house"]["name"] for door in street["doors"] if door["status"] == "delivered"] == [names[0], names[-1]]
    assert sum(len(stretch) for stretch in street["stretches"]) == 2 * COUNT - 2
