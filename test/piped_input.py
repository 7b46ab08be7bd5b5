#!/usr/bin/env python3
"""Tries --save on each kind of file, with the frames or the plan coming through each kind of pipe.

A simulated machine has no /dev/stdin, so this needs the built program.
"""
import itertools
import subprocess
import tempfile
from pathlib import Path

FRAMES = b"id,time,rating,guests,colors\nkiss,2026-06-20 14:30:00,5,Ana;Ben,c0c0b0\n"
PLAN = b'{"chapters": [{"name": "Vows", "starts": "2026-06-20 14:00:00", "pictures": 1}]}\n'
SAVED = b"id,chapter\nkiss,Vows\n"
ALBUM = '"$PROGRAM" --save target'

PIPED = [
    f"cat frames | {ALBUM} /dev/stdin plan",
    f"cat plan | {ALBUM} frames /dev/stdin",
    f"cat frames | {ALBUM} /dev/fd/3 plan 3<&0",
    f"cat frames | (cat plan | {ALBUM} /dev/fd/3 /dev/stdin) 3<&0",
    f"mkfifo pipe; cat frames > pipe & {ALBUM} pipe plan",
    f"mkfifo pipe; ln -s pipe link; cat plan > pipe & {ALBUM} frames link",
    f"mkfifo pipe; (rm pipe; cat frames) > pipe & {ALBUM} pipe plan",
    f"mv target linked; ln -s linked target; cat frames | {ALBUM} /dev/stdin plan",
]

NOT_PIPED = [
    f"{ALBUM} frames plan",
    f"{ALBUM} /dev/stdin plan < frames",
    f"cat frames | {ALBUM} frames plan",
    f"echo id | {ALBUM} frames plan --revise /dev/stdin",
]

EMPTY_OR_ALBUMS = [
    b"",
    b"id,chapter",
    b"id,chapter\n",
    b"id,chapter\ncake,Party\n",
    b"\xef\xbb\xbfid,chapter\r\ncake,Party\r\n",
]

OTHER_FILES = [
    FRAMES,
    PLAN,
    b"\n",
    b"id\nkiss\n",
    b"id,chapte",
    b"id,chapters\n",
    b"id, chapter\n",
    b"ID,CHAPTER\n",
    b"\nid,chapter\n",
    b"id,chapter\rnotes\n",
    b"id,chapter,time,rating,guests,colors\n",
    b"\xff\xd8\xff\xe0" * 1_000_000,
]


def run(command, before):
    """Returns how the command ended, and what the target then holds."""
    with tempfile.TemporaryDirectory(dir=".") as folder:
        for name, contents in ("frames", FRAMES), ("plan", PLAN), ("target", before):
            if contents is not None:
                Path(folder, name).write_bytes(contents)
        done = subprocess.run(command, shell=True, cwd=folder, capture_output=True, timeout=60)
        return done, Path(folder, "target").read_bytes()


def expect_saved(command, before):
    done, after = run(command, before)
    assert (done.returncode, after) == (0, SAVED) and b"14:30:00  kiss" in done.stdout, done


def expect_refused(command, before, kept):
    done, after = run(command, before)
    assert after == kept, f"{command} replaced {kept[:40]}"
    assert (done.returncode, done.stdout) == (2, b"") and b"album: target: " in done.stderr, done


for command, contents in itertools.product(PIPED, OTHER_FILES):
    expect_refused(command, contents, kept=contents)

for command, contents in itertools.product(PIPED, EMPTY_OR_ALBUMS):
    expect_saved(command, contents)

for command, contents in itertools.product(NOT_PIPED, EMPTY_OR_ALBUMS + OTHER_FILES):
    expect_saved(command, contents)

expect_saved(f"cat frames | {ALBUM} /dev/stdin plan", None)

# The target is still missing when the program opens the pipe, and holds the frames when it closes.
expect_refused(f"mkfifo pipe; tee target > pipe < frames & {ALBUM} pipe plan", None, kept=FRAMES)
