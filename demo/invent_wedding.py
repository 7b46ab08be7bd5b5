"""Invents a wedding, and writes its frames.csv and plan.json.

usage: python3 invent_wedding.py FOLDER [FRAMES [PICTURES]]
"""
import random
import sys
from datetime import timedelta
from pathlib import Path

from inventing import DAY, invent_day, vary, write_wedding

GUESTS = ["Gran", "Cleo", "Dev", "Eli", "Uncle Femi"] + [f"Guest {n}" for n in range(1, 116)]

# invent_day explains the columns.
SCHEDULE = [
    ("Getting ready", 11, 14, 0.15, (200, 190, 175)),
    ("Ceremony", 14, 15, 0.30, (160, 145, 120)),
    ("Portraits", 15, 17, 0.20, (110, 150, 95)),
    ("Dinner", 17, 20, 0.20, (150, 105, 70)),
    ("Dancing", 20, 23, 0.15, (70, 55, 110)),
]


def invent_burst(rng, first_hour, last_hour, light):
    """Returns several takes of one moment, which tend to be rated alike."""
    start = DAY + timedelta(seconds=rng.randrange(first_hour * 3600, last_hour * 3600 - 15))
    colors = vary(rng, light * 4, 35)
    guests = [name for name in ("Ana", "Ben") if rng.random() < 0.55]
    guests += sorted({GUESTS[int(len(GUESTS) * rng.random() ** 4)] for _ in range(rng.randrange(4))})
    merit = rng.uniform(1.5, 4.5)
    return [
        [
            (start + timedelta(seconds=0.7 * take)).isoformat(" ", "milliseconds"),
            min(5, max(0, round(2 * rng.gauss(merit, 0.5)) / 2)),
            ";".join(guests),
            bytes(vary(rng, colors, 3)).hex(" ", 3),
        ]
        for take in range(rng.randint(1, 11))
    ]


def invent(folder, frame_count=4000, picture_count=80):
    rng = random.Random(2026)
    frames, chapters = invent_day(rng, SCHEDULE, invent_burst, frame_count, picture_count)

    rows = [[f"IMG_{number:04}", *frame] for number, frame in enumerate(sorted(frames), 1)]
    marked = [row[0] for row in rng.sample(rows, picture_count // 4)]
    plan = {
        "chapters": chapters,
        "favorites": sorted(marked[: len(marked) // 2]),
        "rejections": sorted(marked[len(marked) // 2 :]),
        "guests": ["Gran", "Uncle Femi"],
    }

    write_wedding(folder, rows, plan, line_ending="\n")


if __name__ == "__main__":
    if not 2 <= len(sys.argv) <= 4:
        sys.exit(__doc__)
    invent(Path(sys.argv[1]), *map(int, sys.argv[2:]))
