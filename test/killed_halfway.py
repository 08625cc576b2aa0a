#!/usr/bin/env python3
"""Kills the built program, $PROGRAM, halfway through three dozen generations of a large registry.

An argument sets the number of volunteers.
"""
import os
import subprocess
import sys
import time
from collections import Counter
from pathlib import Path

PROGRAM = os.environ["PROGRAM"]
VOLUNTEERS = int(sys.argv[1]) if len(sys.argv) > 1 else 500
GENERATIONS = 36
TRIALS = "ABCDEFGHIJKLMNOPQRSTUVWXYZ0123456789" * 3
LEAVER = 7
LEAVERS_COLOR = "heliotrope"


def registry(is_renumbered, without=None):
    """In the renumbering, everybody takes the identifier of the next volunteer."""
    people = [person for person in range(VOLUNTEERS) if person != without]
    ids = {person: f"V{person + is_renumbered}" for person in people}
    issued = "2026-01-01" if is_renumbered else "2024-01-01"
    answers = [
        (ids[person], stimulus, LEAVERS_COLOR if person == LEAVER else f"#{person * at % 997:06x}")
        for person in people
        for at, stimulus in enumerate(TRIALS)
    ]
    counts = sorted(Counter(answer[1:] for answer in answers).items())
    files = {
        "volunteers.csv": [("id", "issued")] + [(ids[person], issued) for person in people],
        "former_ids.csv": [("volunteer", "former_id", "issued")]
        + [(ids[person], f"V{person}", "2024-01-01") for person in people if is_renumbered],
        "answers.csv": [("volunteer", "stimulus", "color")] + answers,
        "families.csv": [("family", "parent", "child")]
        + [(f"F{at}", ids.get(at, ""), ids.get(at + 1, "")) for at in range(0, VOLUNTEERS, 2)],
        "totals.csv": [("measure", "stimulus", "color", "count")]
        + [("answers", *choice, str(count)) for choice, count in counts],
    }
    return {name: "".join(",".join(row) + "\n" for row in rows) for name, rows in files.items()}


def keeper(*arguments, exit_code=0):
    run = subprocess.run([PROGRAM, *arguments], capture_output=True, text=True)
    assert run.returncode == exit_code, run
    return run.stdout


def check_restores(label, source="vault"):
    for number, is_renumbered in [(1, False), (GENERATIONS, True)]:
        folder = Path(f"{label}-{number}")
        keeper("restore", source, str(number), folder)
        restored = {file.name: file.read_text() for file in folder.iterdir()}
        assert restored == registry(is_renumbered, without=LEAVER), folder


def files_with_leaver(folder="vault"):
    return [file for file in Path(folder).iterdir() if LEAVERS_COLOR.encode() in file.read_bytes()]


keeper("init", "vault")
Path("live").mkdir()
for is_renumbered in [False, True]:
    for name, text in registry(is_renumbered).items():
        Path("live", name).write_text(text)
    for _ in range(GENERATIONS // 2):
        keeper("backup", "vault", "live")

with subprocess.Popen([PROGRAM, "mirror", "vault", "spare"]) as job:
    while not Path("spare/000003.generation").exists() and job.poll() is None:
        time.sleep(0.001)
    job.kill()

finished = keeper("mirror", "vault", "spare")
assert finished == f"Mirror 1 is up to date, with {GENERATIONS} generations.\n"

watched = Path("vault/000003.generation")
old_inode = watched.stat().st_ino
withdraw = [PROGRAM, "withdraw", "vault", f"V{LEAVER}", "2024-01-01"]
with subprocess.Popen(withdraw, stdout=subprocess.PIPE, text=True) as job:
    assert "acknowledged" in job.stdout.readline()
    while watched.stat().st_ino == old_inode and job.poll() is None:
        time.sleep(0.001)
    job.kill()

assert files_with_leaver()
assert "is waiting for a sweep" in keeper("receipt", "vault", exit_code=3)
check_restores("halfway")
assert files_with_leaver("spare")
check_restores("mirrored", "spare")

assert "FINAL RECEIPT" in keeper("sweep", "vault")
assert not files_with_leaver() and not files_with_leaver("spare")
check_restores("finished")
