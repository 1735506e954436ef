#!/usr/bin/env python3
# Has breeders fill the built server with the largest applications that it accepts, and checks that
# a registrar can still work. Only the built server is fast enough to reach a request's memory limit.
import tempfile
from concurrent.futures import ThreadPoolExecutor

from built_server import admin, admit, animal, apply, enter, joined, running


def apply_often(breeder):
    for serial in range(200):
        apply(breeder, animal(f"{serial}", "cow", "2020-01-01"), sire=1, dam=2, note="🐄" * 1000)


def desk(registrar, tray, search="", sort=""):
    query = dict(search=search, filter="", sort=sort, page=1, page_size=25)
    return registrar.call("desk/list", chosen=tray, query=query)["page"]


def check(log):
    registrar = admin()
    for sex in ["bull", "cow"]:
        enter(registrar, animal(sex, sex, "2015-01-01"), share=1)

    breeders = [joined(f"breeder{serial:03}", registrar, log) for serial in range(160)]
    with ThreadPoolExecutor(8) as pool:
        list(pool.map(apply_often, breeders))

    totals = dict(everything=32_000, waiting=32_000, refused=0, admitted=0, withdrawn=0)
    for tray, total in totals.items():
        for sort in ["", "name", "-breeder", "passes", "-updated"]:
            assert desk(registrar, tray, sort=sort)["total"] == total
            assert desk(registrar, tray, "breeder007", sort)["total"] == min(total, 200)

    queue = [row["id"] for row in desk(registrar, "waiting")["rows"][:20]]
    for parent in [1, 2]:
        assert registrar.call("pedigree/page", number=parent)["calves"] == []
        waiting = registrar.call("waiting_calves/list", parent=parent)
        assert waiting["count"] == 32_000 and [calf["id"] for calf in waiting["first"]] == queue

    breeders[-1].connection.close()  # It may have timed out, and the next call opens another.
    own = breeders[-1].call("waiting_calves/list", parent=1)
    assert own["count"] == 200
    assert [calf["breeder"] for calf in own["first"]] == ["breeder159"] * 20

    assert admit(registrar, registrar.call("desk/next_to_decide")) == 3


with tempfile.TemporaryDirectory() as folder, running(folder) as (_, log):
    check(log)
