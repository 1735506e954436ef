#!/usr/bin/env python3
# Grows a book of 500,000 founders on the built server, and then one of as many admitted calves.
# Each has to answer in every order, with the server's usual limits. An argument gives another size.
import multiprocessing, pathlib, random, re, subprocess, sys, tempfile, time
from fractions import Fraction

PROJECT = pathlib.Path(__file__).resolve().parent.parent
sys.path.insert(0, f"{PROJECT}/test")

from built_server import (
    MARKERS, Client, admin, admit, apply, enter, fraction, invited, running, signed_in, use,
)

PAMPERO, AURORA = 1, 2
FOUNDERS = [
    ("Pampero", "LM 101", "bull", "2018-09-02", "180/182 133/135 217/219 148/150 206/208 89/91", "1"),
    ("Aurora", "LM 87", "cow", "2019-08-15", "182/188 125/139 217/221 140/146 208/214 81/93", "3/4"),
    ("Cacique", "SR 12", "bull", "2017-10-20", "178/180 131/133 213/223 144/152 198/206 83/97", "7/8"),
    ("Mora", "SR 40", "cow", "2019-07-01", "178/190 127/137 215/219 146/150 200/210 77/87", "0"),
]
CALVES = [
    ("Lucero", "LM 204", "bull", "2021-09-10", "180/188 125/133 217/217 140/150 206/214 91/93", 1, 2),
    ("Paloma", "SR 77", "cow", "2021-10-03", "178/180 133/137 213/215 146/152 200/206 83/87", 3, 4),
    ("Estrella", "SR 90", "cow", "2023-10-01", "178/188 125/137 215/217 140/146 200/214 87/93", 5, 6),
    ("Trueno", "LM 300", "bull", "2025-10-01", "180/188 125/133 217/219 140/148 206/214 89/93", 1, 7),
]
WORDS = "Alameda Bandurria Calandria Chimango Federal Gaucho Hornero Malambo Tranquera Zorzal".split()
ESTANCIAS = ["La Martina", "Santa Rita", "Los Cerrillos del Salado", "El Tala", "San Ceferino"]

# Each herd has a registrar of its own, since one account may save only 100,000 times a day.
HERDS, CALVES_EACH, GENERATION = 16, 500, 2_000


def particulars(name, tag, sex, born, results, estancia="La Martina"):
    pairs = [map(int, pair.split("/")) for pair in results.split()]
    profile = {marker: dict(first=a, second=b) for marker, (a, b) in zip(MARKERS, pairs)}
    return dict(
        name=name, tag=tag, sex=sex, born=born, estancia=estancia, lab_report=tag, profile=profile
    )


# Adds `count` animals. With breeders, all but the first 50 are calves of the generation before.
# Gives each as the book should list it.
def grow_herd(herd, count, registrar_cookie, breeder_cookies):
    rng, registrar, rows = random.Random(herd), Client(registrar_cookie), []
    for i in range(count):
        generation, sex = (i - 50) // GENERATION + 1, ["bull", "cow"][i % 2]
        name = f"{rng.choice(WORDS)} {rng.choice(WORDS)} {rng.randrange(10_000)}"
        born = f"{1900 + 2 * (generation % 60)}-{rng.randint(10, 12)}-{rng.randint(10, 28)}"
        animal = particulars(name, f"AR {10 + herd}-{i}", sex, born, "1/2 " * 6, rng.choice(ESTANCIAS))
        if generation == 0 or not breeder_cookies:
            share, is_calf = Fraction(rng.randint(0, 24), 24), False
            number = enter(registrar, animal, share)
        else:
            if (i - 50) % GENERATION == 0:
                elders = rows[-GENERATION:]
            if (i - 50) % CALVES_EACH == 0:
                breeder = Client(breeder_cookies[i // CALVES_EACH])
            sire, dam = (elders[rng.randrange(first, len(elders), 2)] for first in [0, 1])
            share, is_calf = (sire["share"] + dam["share"]) / 2, True
            number = admit(registrar, apply(breeder, animal, sire["number"], dam["number"]))
        rows.append(dict(animal, profile=None, number=number, share=share, is_calf=is_calf))
    return rows


def grow(size, has_calves, log):
    office = admin()
    rita, ana = invited("rita", office, log, "registrar"), invited("ana", office, log)
    for *facts, share in FOUNDERS:
        enter(rita, particulars(*facts), share)
    for *facts, sire, dam in CALVES:
        admit(rita, apply(ana, particulars(*facts), sire, dam))
    rows = [
        dict(row, share=fraction(row["share"]), is_calf=row["number"] > 4)
        for row in ana.call("book/list", query=query())["rows"]
    ]

    herds = []
    for herd in range(HERDS):
        count = len(range(herd, size - len(rows), HERDS))
        serials = range(count // CALVES_EACH + 1 if has_calves else 0)
        breeders = [invited(f"breeder{herd}-{serial}", office, log).cookie for serial in serials]
        clerk = invited(f"clerk{herd}", office, log, "registrar")
        herds.append((herd, count, clerk.cookie, breeders))
    with multiprocessing.Pool(HERDS) as pool:
        rows += [row for herd in pool.starmap(grow_herd, herds) for row in herd]
    return sorted(rows, key=lambda row: row["number"])


def query(**given):
    return dict(search="", filter="", sort="", page=1, page_size=25) | given


def timed(client, export, **arguments):
    start = time.monotonic()
    reply = client.call(export, **arguments)
    print(f"{time.monotonic() - start:5.2f} s {export} {arguments}"[:150], flush=True)
    return reply


def natural(value):
    if not isinstance(value, str):
        return value
    return [int(part) if part.isdigit() else part.lower() for part in re.split(r"(\d+)", value)]


def check_book(rows):
    ana = signed_in("ana")
    for column in ["number", "name", "tag", "sex", "born", "estancia", "share"]:
        ascending = [row["number"] for row in sorted(rows, key=lambda row: natural(row[column]))]
        for sort, numbers in [(column, ascending), (f"-{column}", ascending[::-1])]:
            for page in [1, len(rows) // 50]:
                found = timed(ana, "book/list", query=query(sort=sort, page=page))
                assert found["total"] == len(rows)
                assert [row["number"] for row in found["rows"]] == numbers[25 * page - 25 :][:25]

    found = timed(ana, "book/list", query=query(search="LM101", filter="sex:bull"))
    assert [row["name"] for row in found["rows"]] == ["Pampero"]
    assert timed(ana, "book/list", query=query(search="hb", sort="share"))["total"] == len(rows)

    cows = [row["number"] for row in reversed(rows) if row["sex"] == "cow"]
    assert [cow["number"] for cow in timed(ana, "book/suggest", sex="cow", typed="")] == cows[:20]
    assert timed(ana, "book/suggest", sex="bull", typed="LM 101")[0]["number"] == PAMPERO
    assert len(timed(ana, "book/suggest", sex="bull", typed="a")) == 20


def check_trays(rows):
    rita = signed_in("rita")
    names = sorted((row["name"] for row in rows if row["is_calf"]), key=natural)
    for tray in ["admitted", "everything"]:
        for column in ["name", "breeder", "passes", "updated"]:
            for sort in [column, f"-{column}"]:
                page = timed(rita, "desk/list", chosen=tray, query=query(sort=sort))["page"]
                assert page["total"] == len(names) and len(page["rows"]) == min(25, len(names))
                if column == "name":
                    expected = names if sort == "name" else names[::-1]
                    assert [row["name"] for row in page["rows"]] == expected[:25]

    for search, total in [("LM204", 1), ("×", len(names))]:
        found = timed(rita, "desk/list", chosen="admitted", query=query(search=search, sort="passes"))
        assert found["page"]["total"] == total


def check_correction():
    rita = signed_in("rita")
    current = rita.call("corrections/get", number=AURORA)
    proposal = dict(current["proposal"], share="1")
    shown = timed(rita, "corrections/preview", opened_on=current["version"], proposal=proposal)
    assert [
        f"{row['name']} {fraction(row['was'])} {fraction(row['now'])}"
        for row in shown["first_followers"]
    ] == ["Lucero 7/8 1", "Estrella 21/32 23/32", "Trueno 53/64 55/64"]
    assert shown["follower_count"] == 3
    timed(rita, "corrections/save", seen=shown["outcome"], proposal=proposal, reason="Mistyped.")
    assert fraction(rita.call("book/find", number=8)["share"]) == Fraction(55, 64)


if __name__ == "__main__":
    size = int(sys.argv[1]) if len(sys.argv) > 1 else 500_000
    subprocess.run(["stet", "build"], cwd=PROJECT, check=True)
    use(PROJECT / "tmp/main")
    for has_calves in [False, True]:
        with tempfile.TemporaryDirectory() as folder, running(folder) as (_, log):
            rows = grow(size, has_calves, log)
            check_book(rows)
            check_trays(rows)
            check_correction()
