"""What invent_wedding.py and bench/invent_season.py share."""
import csv
import json
from datetime import datetime, timedelta

DAY = datetime(2026, 6, 20)


def vary(rng, levels, spread):
    return [min(255, max(0, round(rng.gauss(level, spread)))) for level in levels]


def invent_day(rng, schedule, invent_burst, frame_count, picture_count):
    """Returns the frames, as `invent_burst` makes them, and the plan's chapters.

    Each chapter of the schedule has a name, its first and last hours, its share of the frames and
    pictures, and its light.
    """
    frames, chapters = [], []
    for name, first_hour, last_hour, share, light in schedule:
        goal = len(frames) + round(share * frame_count)
        while len(frames) < goal:
            frames += invent_burst(rng, first_hour, last_hour, light)[: goal - len(frames)]
        starts = str(DAY + timedelta(hours=first_hour))
        chapters.append({"name": name, "starts": starts, "pictures": round(share * picture_count)})
    return frames, chapters


def write_wedding(folder, rows, plan, line_ending):
    folder.mkdir(parents=True, exist_ok=True)
    (folder / "plan.json").write_text(json.dumps(plan, indent=2) + "\n")
    with open(folder / "frames.csv", "w", newline="", encoding="utf-8") as file:
        writer = csv.writer(file, lineterminator=line_ending)
        writer.writerows([["id", "time", "rating", "guests", "colors"], *rows])
