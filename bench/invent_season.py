"""Invents a season to time: 100 weddings of 12,000 frames, and an enlarged one of 60,000.

usage: python3 invent_season.py FOLDER [WEDDINGS]
"""
import random
import sys
from datetime import timedelta
from pathlib import Path

sys.path.insert(0, str(Path(__file__).resolve().parent.parent / "demo"))
from inventing import DAY, invent_day, vary, write_wedding

FIRST_NAMES = "Ana Ben Cleo Dev Eli Femi Gus Hana Ivo José Kim Lena Mo Noor Zoë".split()
LAST_NAMES = "Adler Brown Costa Diaz Evans Fischer Gupta Hughes Ito Jones".split()
GUESTS = [f"{first} {last}" for last in LAST_NAMES for first in FIRST_NAMES]

# invent_day explains the columns.
SCHEDULE = [
    ("Getting ready", 11, 14, 0.15, (200, 190, 175)),
    ("Ceremony", 14, 15, 0.25, (160, 145, 120)),
    ("Portraits", 15, 17, 0.20, (110, 150, 95)),
    ("Dinner", 17, 19, 0.15, (150, 105, 70)),
    ("Toasts", 19, 20, 0.10, (130, 100, 80)),
    ("Dancing", 20, 23, 0.15, (70, 55, 110)),
]


def invent_burst(rng, first_hour, last_hour, light):
    """Returns several takes of one moment by one camera, which tend to be rated alike."""
    start = DAY + timedelta(seconds=rng.uniform(first_hour * 3600, last_hour * 3600 - 15))
    camera, colors, merit = rng.choice("AB"), vary(rng, light * 16, 35), rng.uniform(1.5, 4.5)
    guests = rng.sample(GUESTS, rng.randint(0, 12))
    return [
        [
            camera,
            (start + timedelta(seconds=0.4 * take)).isoformat(" ", "milliseconds"),
            min(5, max(0, round(rng.gauss(merit, 1)))),
            ";".join(guest for guest in guests if rng.random() < 0.9),
            bytes(vary(rng, colors, 4)).hex(" ", 3),
        ]
        for take in range(rng.randint(1, 9))
    ]


def invent(folder, seed, frame_count=12_000, picture_count=200):
    rng = random.Random(seed)
    frames, chapters = invent_day(rng, SCHEDULE, invent_burst, frame_count, picture_count)

    numbered = enumerate(sorted(frames), 1)
    rows = [[f"{camera}_IMG_{number:05}", *rest] for number, (camera, *rest) in numbered]
    rng.shuffle(rows)
    marked = [row[0] for row in rng.sample(rows, 325)]
    plan = {
        "chapters": chapters,
        "favorites": marked[:25],
        "rejections": marked[25:],
        "guests": rng.sample(GUESTS, 25),
    }

    write_wedding(folder, rows, plan, line_ending="\r\n")


if __name__ == "__main__":
    if not 2 <= len(sys.argv) <= 3:
        sys.exit(__doc__)
    season = Path(sys.argv[1])
    for number in range(int(sys.argv[2]) if len(sys.argv) == 3 else 100):
        invent(season / f"wedding{number:02}", number)
    invent(season / "enlarged", 0, 60_000, 800)
