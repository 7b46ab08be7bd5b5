#!/usr/bin/env python3
"""Checks the built program's album of 80 from 4,000 frames against every rule in NOTES.md.

This is where the real vector instructions meet a plain version, since other tests emulate them.
"""
import csv
import json
import os
import re
import subprocess
import sys
from collections import Counter, namedtuple
from datetime import datetime
from operator import mul
from pathlib import Path

TOLERANCE = 0.001
ROUNDING = 0.005  # A gain is printed with two decimal places.
ROW = re.compile(r"(.+?) +[\d:]{8} +(\S+) +\S+ +(\d+) +\d+% +(\S+)(.*)")
Picture = namedtuple("Picture", "chapter id turn gain alternates")
Frame = namedtuple("Frame", "time rating guests colors")


def read_frames():
    with open("frames.csv") as file:
        return {
            row["id"]: Frame(
                datetime.fromisoformat(row["time"]),
                float(row["rating"]),
                set(filter(None, row["guests"].split(";"))),
                bytes.fromhex(row["colors"]),
            )
            for row in csv.DictReader(file)
        }


def run(*options):
    command = [os.environ["PROGRAM"], "frames.csv", "plan.json", *options]
    return subprocess.run(command, check=True, stdout=subprocess.PIPE, text=True).stdout


def run_album(*options):
    return [
        Picture(chapter, id, int(turn), float(gain), re.findall(r"IMG_\d+", rest))
        for chapter, id, turn, gain, rest in ROW.findall(run(*options))
    ]


def chapter_of(frame, plan):
    begun = [c for c in plan["chapters"] if datetime.fromisoformat(c["starts"]) <= frame.time]
    return begun[-1]["name"]


def similarity(a, b):
    seconds = (a.time - b.time).total_seconds()
    mean_square = sum((x - y) ** 2 for x, y in zip(a.colors, b.colors)) / len(a.colors)
    return (
        0.45 / (1 + seconds**2 / 30**2)
        + 0.33 / (1 + mean_square / 24**2)
        + 0.20 * (len(a.guests & b.guests) + 1) / (len(a.guests | b.guests) + 1)
    )


def check_rules(album, frames, plan):
    ids = [picture.id for picture in album]
    shown = ids + [id for picture in album for id in picture.alternates]
    assert len(set(shown)) == len(shown) == 240
    assert set(plan["favorites"]) <= set(ids) and not set(plan["rejections"]) & set(shown)
    assert set(plan["guests"]) <= {guest for id in ids for guest in frames[id].guests}
    assert ids == sorted(ids, key=lambda id: frames[id].time)
    assert Counter(p.chapter for p in album) == {c["name"]: c["pictures"] for c in plan["chapters"]}
    for picture in album:
        for id in [picture.id, *picture.alternates]:
            assert chapter_of(frames[id], plan) == picture.chapter
    check_retakes(album, frames)


def check_retakes(album, frames):
    for picture in album:
        neighbors = [other.id for other in album if other.chapter == picture.chapter]
        for id in picture.alternates:
            likeness = {other: similarity(frames[id], frames[other]) for other in neighbors}
            closest = max(likeness, key=likeness.get)
            assert closest == picture.id or likeness[closest] < 0.8 * (1 + TOLERANCE), (id, closest)


def check_gains(album, frames, plan, star_weight=2, earlier=(), min_stars=0):
    """Replays the turns in double precision."""
    chapters = {id: chapter_of(frame, plan) for id, frame in frames.items()}
    room = {chapter["name"]: chapter["pictures"] for chapter in plan["chapters"]}
    novelty = {id: 1.0 for id in frames if id not in plan["rejections"] or id in earlier}
    factor = {id: [] for id in novelty}
    missing_guests = set(plan["guests"])
    assert len(album) == sum(room.values())

    def count_as_chosen(chosen):
        pivot = novelty.pop(chosen) ** 0.5
        for id in novelty:
            explained = sum(map(mul, factor[id], factor[chosen]))
            factor[id].append((similarity(frames[id], frames[chosen]) - explained) / pivot)
            novelty[id] -= factor[id][-1] ** 2

    for picture in sorted(album, key=lambda picture: picture.turn):
        if picture.turn == len(plan["favorites"]) + 1:
            for id in sorted(set(earlier) & set(plan["rejections"])):
                count_as_chosen(id)

        gains = {id: star_weight ** frames[id].rating * novelty[id] for id in novelty}
        assert abs(picture.gain - gains[picture.id]) <= TOLERANCE * gains[picture.id] + ROUNDING
        if picture.id not in plan["favorites"] and not missing_guests:
            rivals = [id for id in gains if room[chapters[id]] > 0]
            usable = [id for id in rivals if frames[id].rating >= min_stars]
            rivals = [id for id in rivals if id in earlier] or usable
            best = max(gains[id] for id in rivals)
            assert picture.id in rivals and gains[picture.id] >= best * (1 - TOLERANCE), picture

        room[picture.chapter] -= 1
        missing_guests -= frames[picture.id].guests
        count_as_chosen(picture.id)


def count_retakes(ids, frames):
    return sum(
        any(similarity(frames[id], frames[earlier]) > 0.9 for earlier in ids[:at])
        for at, id in enumerate(ids)
    )


def saved_ids():
    with open("album.csv", newline="") as file:
        return [row["id"] for row in csv.DictReader(file)]


def check_revision(frames, plan):
    """The couple reject ten pictures, and make favorites of two other pictures' alternates."""
    first = run_album("--save", "album.csv")
    assert saved_ids() == [picture.id for picture in first]
    before = set(saved_ids())
    free = [picture for picture in first if picture.id not in plan["favorites"]]
    rejected = [picture.id for picture in free[::7]]
    plan = {
        **plan,
        "favorites": plan["favorites"] + [free[1].alternates[0], free[-1].alternates[0]],
        "rejections": plan["rejections"] + rejected,
    }

    Path("plan.json").write_text(json.dumps(plan))
    output = run("--revise", "album.csv")
    album = run_album("--revise", "album.csv", "--save", "album.csv")
    assert saved_ids() == [picture.id for picture in album]
    check_rules(album, frames, plan)
    check_gains(album, frames, plan, earlier=before)

    after = set(saved_ids())
    assert before - after == set(rejected)
    assert "\nChanges: 70 kept, 10 out, 10 in\n" in output
    assert re.findall(r"^- (in|out) (\S+):", output, re.M) == [
        ("in" if id in after else "out", id)
        for id in sorted(before ^ after, key=lambda id: (frames[id].time, id))
    ]

    for id in after - before - set(plan["favorites"]):
        assert all(similarity(frames[id], frames[gone]) < 0.9 for gone in rejected), id


def check_minimum(frames, plan):
    """Ratings don't count at a star weight of 1, so only the minimum keeps weak frames out."""

    def weak_ids(album):
        shown = [id for picture in album for id in [picture.id, *picture.alternates]]
        return {id for id in shown if frames[id].rating < 3.5}

    favorites = {id for id in plan["favorites"] if frames[id].rating < 3.5}
    first = run_album("--star-weight", "1", "--save", "album.csv")
    assert favorites and len(weak_ids(first)) > 50

    album = run_album("--star-weight", "1", "--min-stars", "3.5")
    check_rules(album, frames, plan)
    check_gains(album, frames, plan, star_weight=1, min_stars=3.5)
    assert weak_ids(album) == favorites

    revised = run_album("--min-stars", "3.5", "--revise", "album.csv")
    check_rules(revised, frames, plan)
    assert [picture.id for picture in revised] == saved_ids()
    assert weak_ids(revised) <= set(saved_ids())


def check_duplicates():
    """Rounding hurts most when all frames are the same, and then the gains have a closed form."""
    rows = "".join(f"IMG_{number},2026-06-20 14:00:00,5,Ana,808080\n" for number in range(4000))
    Path("frames.csv").write_text("id,time,rating,guests,colors\n" + rows)
    chapter = {"name": "Day", "starts": "2026-06-20 14:00:00", "pictures": 4000}
    Path("plan.json").write_text(json.dumps({"chapters": [chapter]}))
    album = run_album("--star-weight", "10")
    assert len({picture.id for picture in album}) == 4000

    # Every turn is a tie, which the earliest frame wins.
    assert [picture.turn for picture in album] == list(range(1, 4001))
    for picture in album:
        exact = 10**5 * 0.02 * (1 + 0.98 * (picture.turn - 1)) / (1 + 0.98 * (picture.turn - 2))
        assert abs(picture.gain - exact) <= TOLERANCE * exact, (picture, exact)


def invent(*sizes, change_row=lambda row: {}):
    inventor = Path(__file__).resolve().parent.parent / "demo" / "invent_wedding.py"
    subprocess.run([sys.executable, inventor, ".", *map(str, sizes)], check=True)
    with open("frames.csv") as file:
        rows = [{**row, **change_row(row)} for row in csv.DictReader(file)]
    with open("frames.csv", "w") as file:
        writer = csv.DictWriter(file, rows[0].keys())
        writer.writeheader()
        writer.writerows(rows)
    return read_frames(), json.loads(Path("plan.json").read_text())


def rated_alike(row):
    return {"rating": "4"}


def with_many_colors(row):
    """Each of 100 colors is nearly black or white, so the distances pass what a float holds."""
    first = bytes.fromhex(row["colors"])
    levels = bytes(first[0] // 128 * 252 + first[at % len(first)] % 4 for at in range(300))
    return {"colors": levels.hex(" ", 3)}


def check_hard_cases():
    """In these, the lazy search has least to go on, or rounding is worst."""
    for change_row in rated_alike, with_many_colors:
        frames, plan = invent(1000, 40, change_row=change_row)
        for star_weight in 1, 1000:
            check_gains(run_album("--star-weight", str(star_weight)), frames, plan, star_weight)


def check_scarce_alternates():
    """With this many each, pictures run out of their own lookalikes, and then of any frames."""
    frames, _ = invent(1000, 200)
    check_retakes(run_album("--alternates", "10"), frames)


def main():
    frames, plan = invent()
    album = run_album()
    check_rules(album, frames, plan)
    check_gains(album, frames, plan)

    top_rated = sorted(frames, key=lambda id: -frames[id].rating)[:80]
    assert count_retakes(top_rated, frames) >= 20
    assert count_retakes([picture.id for picture in album], frames) == 0
    check_minimum(frames, plan)
    check_revision(frames, plan)
    check_duplicates()
    check_hard_cases()
    check_scarce_alternates()


main()
