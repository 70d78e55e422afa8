#!/usr/bin/env python3
# Posts 22,000 of the longest comments to the built server, and reads that history back.
from concurrent.futures import ThreadPoolExecutor
from harness import Client, running_server

COUNT = 22_000


def post_comments(cookie, id, count):
    client = Client(cookie)
    for _ in range(count):
        client.call("history/comment", id=id, text="🛞" * 2_000)


with running_server() as lead:
    details = {"name": "Axle diameter", "description": "", "asked": ["brakes"]}
    id = lead.call("dimensions/add", details=details, unit="mm")
    with ThreadPoolExecutor(8) as pool:
        list(pool.map(lambda _: post_comments(lead.cookie, id, COUNT // 8), range(8)))

    reader = Client(lead.cookie)
    assert reader.call("history/milestones", id=id) == {"steps": []}
    page, ids = reader.call("history/of", id=id), []
    assert len(page) == 100
    while page:
        ids += [entry["id"] for entry in reversed(page)]
        assert page[0]["number"] == COUNT + 2 - len(ids)
        page = reader.call("history/of", id=id, before=page[0]["id"])

    assert len(ids) == COUNT + 1 and ids == sorted(set(ids), reverse=True)
