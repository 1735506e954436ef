#!/usr/bin/env python3
# Corrects the share of a bull who has 5,000 descendants over ten generations, on the built server,
# and then kills that server in the middle of further corrections.
import http.client, random, re, tempfile, threading, time
from concurrent.futures import ThreadPoolExecutor
from fractions import Fraction

from built_server import (
    Client, admin, admit, animal, apply, enter, fraction, joined, running, wait_for,
)

PAMPERO, COW = 1, 2
COW_SHARE = Fraction(1, 3)


# Gives each calf's parents, by its number.
def breed(log):
    registrar = admin()
    ana = joined("ana", registrar, log)
    for sex, share in [("bull", 1), ("cow", COW_SHARE)]:
        enter(registrar, animal(sex, sex, "2000-01-01"), share)

    def add_to_book(calf):
        id = apply(Client(ana.cookie), **calf)
        with one_at_a_time:  # A new sibling would change the flags that were read.
            return admit(Client(registrar.cookie), id)

    one_at_a_time, choose = threading.Lock(), random.Random(1).choice
    parents, bulls, cows = {}, [PAMPERO], [COW]
    for generation in range(1, 11):
        calves = [
            dict(
                particulars=animal(f"G{generation}N{i}", sex, f"{2000 + 2 * generation}-01-01"),
                sire=choose(bulls),
                dam=choose(cows),
            )
            for i, sex in enumerate(["bull", "cow"] * 250)
        ]
        with ThreadPoolExecutor(4) as pool:
            numbers = list(pool.map(add_to_book, calves))
        parents |= {number: (calf["sire"], calf["dam"]) for number, calf in zip(numbers, calves)}
        bulls, cows = numbers[0::2] + [PAMPERO] * 50, numbers[1::2]
    return parents


def shares_given(pamperos_share, parents):
    shares = {PAMPERO: pamperos_share, COW: COW_SHARE}
    for number, (sire, dam) in sorted(parents.items()):
        shares[number] = (shares[sire] + shares[dam]) / 2
    return shares


def preview(registrar, share):
    current = registrar.call("corrections/get", number=PAMPERO)
    proposal = dict(current["proposal"], share=str(share))
    return registrar.call("corrections/preview", opened_on=current["version"], proposal=proposal)


def save(registrar, shown):
    arguments = dict(seen=shown["outcome"], proposal=shown["proposal"], reason="Mistyped.")
    registrar.call("corrections/save", **arguments)


# Checks that every descendant agrees with Pampero, and gives his share and his count of lines.
def check_book(registrar, parents):
    top = registrar.call("pedigree/page", number=PAMPERO)
    share, lines = fraction(top["entry"]["share"]), len(top["corrections"])
    expected = shares_given(share, parents)
    for number in parents:
        page = registrar.call("pedigree/page", number=number)
        assert fraction(page["entry"]["share"]) == expected[number]
        assert [line["ancestor"]["number"] for line in page["corrections"]] == [PAMPERO] * lines
    return share, lines


def correct(parents, log):
    registrar, half = admin(), Fraction(1, 2)
    shown = preview(registrar, half)
    was, now = shares_given(Fraction(1), parents), shares_given(half, parents)
    assert shown["follower_count"] == 5_000
    assert [
        (row["number"], fraction(row["was"]), fraction(row["now"]))
        for row in shown["first_followers"]
    ] == [(number, was[number], now[number]) for number in range(3, 23)]

    start = time.monotonic()
    save(registrar, shown)
    took = time.monotonic() - start
    print(f"The save took {took:.2f} s.")
    assert took < 5
    assert check_book(registrar, parents) == (half, 1)

    mailed = wait_for(r"was corrected in the herd book[\s\S]*And 4,980 more\.[\s\S]*", log)[0]
    assert mailed.count("was corrected in the herd book") == 1
    assert len(re.findall("- Share of the breed from", mailed)) == 20
    return took


def correct_and_kill(server, share, delay):
    registrar = admin()
    shown = preview(registrar, share)
    killer = threading.Timer(delay, server.kill)
    killer.start()
    try:
        save(registrar, shown)
        return True
    except (ConnectionError, http.client.HTTPException):
        return False
    finally:
        killer.join()


with tempfile.TemporaryDirectory() as folder:
    with running(folder) as (_, log):
        parents = breed(log)
        took = correct(parents, log)

    before = (Fraction(1, 2), 1)
    for denominator, part in [(3, 0.5), (5, 0.9), (7, 1.1)]:
        share = Fraction(1, denominator)
        with running(folder) as (server, _):
            was_answered = correct_and_kill(server, share, took * part)
        with running(folder):
            after = check_book(admin(), parents)
        assert after == (share, before[1] + 1) or (after == before and not was_answered)
        before = after
