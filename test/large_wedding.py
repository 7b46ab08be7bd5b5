#!/usr/bin/env python3
"""Checks that a large wedding's album is the same however its file is read, and on any cores.

Other tests run on one thread, so this is where the pieces and the shards really run at once.
"""
import json
import os
import subprocess
import sys
from pathlib import Path

sys.path.insert(0, str(Path(__file__).resolve().parent.parent / "bench"))
from invent_season import invent


def run_album(frames, cores, *options, piped=None):
    command = [os.environ["PROGRAM"], frames, "plan.json", *options]
    environment = {**os.environ, "STET_CORES": str(cores)}
    done = subprocess.run(command, env=environment, input=piped, capture_output=True)
    return done.returncode, done.stdout, done.stderr


def check_revision(picture_count):
    """The couple reject a quarter of the pictures, and all the others stay."""
    assert run_album("frames.csv", 4, "--save", "album.csv")[0] == 0
    plan = json.loads(Path("plan.json").read_text())
    ids = [line.split(",")[0] for line in Path("album.csv").read_text().splitlines()[1:]]
    rejected = [id for id in ids[::4] if id not in plan["favorites"]]
    Path("plan.json").write_text(json.dumps({**plan, "rejections": plan["rejections"] + rejected}))
    expected = run_album("frames.csv", 1, "--revise", "album.csv")
    count = len(rejected)
    assert f"Changes: {picture_count - count} kept, {count} out, {count} in".encode() in expected[1]
    assert run_album("frames.csv", 4, "--revise", "album.csv") == expected


def check(frame_count, picture_count):
    invent(Path("."), 1, frame_count, picture_count)
    contents = Path("frames.csv").read_bytes()

    # A pipe is read by the general reader, which shares no code with the scanner's fast paths.
    expected = run_album("/dev/stdin", 1, piped=contents)
    assert expected[0] == 0, expected[2]
    assert expected[1].startswith(f"{picture_count} pictures from {frame_count:,} frames".encode())
    for cores in 1, 2, 3, 4, 7:
        assert run_album("frames.csv", cores) == expected, cores

    strict = run_album("/dev/stdin", 1, "--min-stars", "5", piped=contents)
    assert strict[0] == 0 and strict != expected, strict[2]
    assert run_album("frames.csv", 4, "--min-stars", "5") == strict

    check_revision(picture_count)

    # A mistake in the last piece is still reported, by its line in the whole file.
    Path("frames.csv").write_bytes(contents + b"late,noon,3,,000000\n")
    code, output, message = run_album("frames.csv", 4)
    assert (code, output) == (2, b"") and f"line {frame_count + 2}: ".encode() in message, message


check(12_000, 200)
check(60_000, 800)
