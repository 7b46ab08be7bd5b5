#!/usr/bin/env python3
"""Checks the built program's albums, of up to 4,000 frames, against a double-precision replay.

It checks the gains, the free choices, the alternates, a minimum and a revision, on plans that can
be met in full. Unmet requests, bad input and failed saves are left to the other tests.

This is where the real vector instructions meet a plain version, since other tests emulate them.
"""
import csv
import json
import os
import re
import subprocess
import sys
import tempfile
from collections import Counter, namedtuple
from datetime import datetime
from operator import mul
from pathlib import Path

TOLERANCE = 0.001
ROUNDING = 0.005  # A gain is printed with two decimal places.
RETAKE_SIMILARITY = 0.8  # This is README.md's rule for alternates.
NEAR_DUPLICATE_SIMILARITY = 0.9  # This is no rule, but this script's measure of a varied album.
ROW = re.compile(r"(.+?) +[\d:]{8} +(\S+) +\S+ +(\d+) +\d+% +(\S+)(.*)")
Picture = namedtuple("Picture", "chapter id turn gain alternates")
Frame = namedtuple("Frame", "time rating guests colors")

# Each has its files in a folder of its own, so the checks in `main` can run in any order.
Wedding = namedtuple("Wedding", "folder frames plan")


def new_folder():
    return Path(tempfile.mkdtemp(dir="."))


def read_wedding(folder):
    return Wedding(folder, read_frames(folder), json.loads((folder / "plan.json").read_text()))


def read_frames(folder):
    with open(folder / "frames.csv") as file:
        return {
            row["id"]: Frame(
                datetime.fromisoformat(row["time"]),
                float(row["rating"]),
                set(filter(None, row["guests"].split(";"))),
                bytes.fromhex(row["colors"]),
            )
            for row in csv.DictReader(file)
        }


def run(wedding, *options):
    command = [os.environ["PROGRAM"], "frames.csv", "plan.json", *options]
    return subprocess.check_output(command, cwd=wedding.folder, text=True)


def run_album(wedding, *options):
    return [
        Picture(chapter, id, int(turn), float(gain), re.findall(r"IMG_\d+", rest))
        for chapter, id, turn, gain, rest in ROW.findall(run(wedding, *options))
    ]


def chapter_of(frame, plan):
    begun = [c for c in plan["chapters"] if datetime.fromisoformat(c["starts"]) <= frame.time]
    return begun[-1]["name"]


def similarity(a, b):
    seconds = (a.time - b.time).total_seconds()
    mean_square = sum((x - y) ** 2 for x, y in zip(a.colors, b.colors)) / len(a.colors)
    return (
        0.45 / (1 + seconds**2 / 30**2)
        + 0.33 / (1 + mean_square / 24**2)
        + 0.20 * (len(a.guests & b.guests) + 1) / (len(a.guests | b.guests) + 1)
    )


def check_rules(album, wedding):
    _, frames, plan = wedding
    ids = [picture.id for picture in album]
    shown = ids + [id for picture in album for id in picture.alternates]
    assert len(set(shown)) == len(shown) == 240
    assert set(plan["favorites"]) <= set(ids) and not set(plan["rejections"]) & set(shown)
    assert set(plan["guests"]) <= {guest for id in ids for guest in frames[id].guests}
    assert ids == sorted(ids, key=lambda id: frames[id].time)
    assert Counter(p.chapter for p in album) == {c["name"]: c["pictures"] for c in plan["chapters"]}
    for picture in album:
        for id in [picture.id, *picture.alternates]:
            assert chapter_of(frames[id], plan) == picture.chapter
    check_retakes(album, frames)


def check_retakes(album, frames):
    for picture in album:
        neighbors = [other.id for other in album if other.chapter == picture.chapter]
        for id in picture.alternates:
            likeness = {other: similarity(frames[id], frames[other]) for other in neighbors}
            closest = max(likeness, key=likeness.get)
            is_retake = likeness[closest] >= RETAKE_SIMILARITY * (1 + TOLERANCE)
            assert closest == picture.id or not is_retake, (id, closest)


def check_gains(album, wedding, star_weight=2, earlier=(), min_stars=0):
    """Replays the turns in double precision."""
    _, frames, plan = wedding
    chapters = {id: chapter_of(frame, plan) for id, frame in frames.items()}
    room = {chapter["name"]: chapter["pictures"] for chapter in plan["chapters"]}
    novelty = {id: 1.0 for id in frames if id not in plan["rejections"] or id in earlier}
    factor = {id: [] for id in novelty}
    missing_guests = set(plan["guests"])
    assert len(album) == sum(room.values())

    def count_as_chosen(chosen):
        pivot = novelty.pop(chosen) ** 0.5
        for id in novelty:
            explained = sum(map(mul, factor[id], factor[chosen]))
            factor[id].append((similarity(frames[id], frames[chosen]) - explained) / pivot)
            novelty[id] -= factor[id][-1] ** 2

    for picture in sorted(album, key=lambda picture: picture.turn):
        if picture.turn == len(plan["favorites"]) + 1:
            for id in sorted(set(earlier) & set(plan["rejections"])):
                count_as_chosen(id)

        gains = {id: star_weight ** frames[id].rating * novelty[id] for id in novelty}
        assert abs(picture.gain - gains[picture.id]) <= TOLERANCE * gains[picture.id] + ROUNDING
        if picture.id not in plan["favorites"] and not missing_guests:
            rivals = [id for id in gains if room[chapters[id]] > 0]
            usable = [id for id in rivals if frames[id].rating >= min_stars]
            rivals = [id for id in rivals if id in earlier] or usable
            best = max(gains[id] for id in rivals)
            assert picture.id in rivals and gains[picture.id] >= best * (1 - TOLERANCE), picture

        room[picture.chapter] -= 1
        missing_guests -= frames[picture.id].guests
        count_as_chosen(picture.id)


def count_near_duplicates(ids, frames):
    return sum(
        any(similarity(frames[id], frames[other]) > NEAR_DUPLICATE_SIMILARITY for other in ids[:at])
        for at, id in enumerate(ids)
    )


def saved_ids(wedding):
    with open(wedding.folder / "album.csv", newline="") as file:
        return [row["id"] for row in csv.DictReader(file)]


def check_first_album():
    """The 80 frames that are rated highest repeat each other, and the album doesn't."""
    wedding = invent()
    frames = wedding.frames
    album = run_album(wedding)
    check_rules(album, wedding)
    check_gains(album, wedding)

    top_rated = sorted(frames, key=lambda id: -frames[id].rating)[:80]
    assert count_near_duplicates(top_rated, frames) >= 20
    assert count_near_duplicates([picture.id for picture in album], frames) == 0


def check_revision():
    """The couple reject ten pictures, and make favorites of two other pictures' alternates."""
    wedding = invent()
    folder, frames, plan = wedding
    first = run_album(wedding, "--save", "album.csv")
    assert saved_ids(wedding) == [picture.id for picture in first]
    before = set(saved_ids(wedding))
    free = [picture for picture in first if picture.id not in plan["favorites"]]
    rejected = [picture.id for picture in free[::7]]
    plan = {
        **plan,
        "favorites": plan["favorites"] + [free[1].alternates[0], free[-1].alternates[0]],
        "rejections": plan["rejections"] + rejected,
    }

    (folder / "plan.json").write_text(json.dumps(plan))
    wedding = wedding._replace(plan=plan)
    output = run(wedding, "--revise", "album.csv")
    album = run_album(wedding, "--revise", "album.csv", "--save", "album.csv")
    assert saved_ids(wedding) == [picture.id for picture in album]
    check_rules(album, wedding)
    check_gains(album, wedding, earlier=before)

    after = set(saved_ids(wedding))
    assert before - after == set(rejected)
    assert "\nChanges: 70 kept, 10 out, 10 in\n" in output
    assert re.findall(r"^- (in|out) (\S+):", output, re.M) == [
        ("in" if id in after else "out", id)
        for id in sorted(before ^ after, key=lambda id: (frames[id].time, id))
    ]

    for id in after - before - set(plan["favorites"]):
        for gone in rejected:
            assert similarity(frames[id], frames[gone]) < NEAR_DUPLICATE_SIMILARITY, (id, gone)


def check_minimum():
    """Ratings don't count at a star weight of 1, so only the minimum keeps weak frames out."""
    wedding = invent()
    _, frames, plan = wedding

    def weak_ids(album):
        shown = [id for picture in album for id in [picture.id, *picture.alternates]]
        return {id for id in shown if frames[id].rating < 3.5}

    favorites = {id for id in plan["favorites"] if frames[id].rating < 3.5}
    first = run_album(wedding, "--star-weight", "1", "--save", "album.csv")
    assert favorites and len(weak_ids(first)) > 50

    album = run_album(wedding, "--star-weight", "1", "--min-stars", "3.5")
    check_rules(album, wedding)
    check_gains(album, wedding, star_weight=1, min_stars=3.5)
    assert weak_ids(album) == favorites

    revised = run_album(wedding, "--min-stars", "3.5", "--revise", "album.csv")
    check_rules(revised, wedding)
    assert [picture.id for picture in revised] == saved_ids(wedding)
    assert weak_ids(revised) <= set(saved_ids(wedding))


def check_duplicates():
    """Rounding hurts most when all frames are the same, and then the gains have a closed form."""
    folder = new_folder()
    rows = "".join(f"IMG_{number},2026-06-20 14:00:00,5,Ana,808080\n" for number in range(4000))
    (folder / "frames.csv").write_text("id,time,rating,guests,colors\n" + rows)
    chapter = {"name": "Day", "starts": "2026-06-20 14:00:00", "pictures": 4000}
    (folder / "plan.json").write_text(json.dumps({"chapters": [chapter]}))
    album = run_album(read_wedding(folder), "--star-weight", "10")
    assert len({picture.id for picture in album}) == 4000

    # Every turn is a tie, which the earliest frame wins.
    assert [picture.turn for picture in album] == list(range(1, 4001))
    for picture in album:
        exact = 10**5 * 0.02 * (1 + 0.98 * (picture.turn - 1)) / (1 + 0.98 * (picture.turn - 2))
        assert abs(picture.gain - exact) <= TOLERANCE * exact, (picture, exact)


def invent(*sizes, change_row=lambda row: {}):
    inventor = Path(__file__).resolve().parent.parent / "demo" / "invent_wedding.py"
    folder = new_folder()
    subprocess.run([sys.executable, inventor, folder, *map(str, sizes)], check=True)
    with open(folder / "frames.csv") as file:
        rows = [{**row, **change_row(row)} for row in csv.DictReader(file)]
    with open(folder / "frames.csv", "w") as file:
        writer = csv.DictWriter(file, rows[0].keys())
        writer.writeheader()
        writer.writerows(rows)
    return read_wedding(folder)


def rated_alike(row):
    return {"rating": "4"}


def with_many_colors(row):
    """Each of 100 colors is nearly black or white, so the distances pass what a float holds."""
    first = bytes.fromhex(row["colors"])
    levels = bytes(first[0] // 128 * 252 + first[at % len(first)] % 4 for at in range(300))
    return {"colors": levels.hex(" ", 3)}


def check_hard_cases():
    """In these, the lazy search has least to go on, or rounding is worst."""
    for change_row in rated_alike, with_many_colors:
        wedding = invent(1000, 40, change_row=change_row)
        for star_weight in 1, 1000:
            album = run_album(wedding, "--star-weight", str(star_weight))
            check_gains(album, wedding, star_weight)


def check_scarce_alternates():
    """With this many each, pictures run out of their own lookalikes, and then of any frames."""
    wedding = invent(1000, 200)
    check_retakes(run_album(wedding, "--alternates", "10"), wedding.frames)


def main():
    check_first_album()
    check_minimum()
    check_revision()
    check_duplicates()
    check_hard_cases()
    check_scarce_alternates()


main()
