#!/usr/bin/env python3
"""Plans far more slots than a line has, and checks what's printed against the rules in SPEC.md."""
import heapq
import math
import os
import random
import re
import subprocess
from datetime import datetime, timedelta
from fractions import Fraction
from pathlib import Path

SLOTS, OPERATORS, RATE = 50_000, 100, "87.5"
COUNTED_AT, START = datetime(2027, 1, 7, 5, 50), datetime(2027, 1, 7, 6)
SHIFT_END = datetime(2027, 1, 7, 14)

random.seed(1)
percents = {f"P{n}": f"{random.randrange(5000) / 1000}" for n in range(1000)}
parts = list(percents)
slots = {
    f"S{n}": (random.choice(parts), random.randrange(10_000), random.randrange(20))
    for n in range(SLOTS)
}


def write(name, header, rows):
    Path(f"{name}.csv").write_text("\n".join([header, *rows]))


write("slots", "slot,part,remaining", (f"{s},{part},{n}" for s, (part, n, _) in slots.items()))
write("job", "slot,picks_per_board", (f"{s},{picks}" for s, (_, _, picks) in slots.items()))
write("rejects", "part,reject_percent", (f"{part},{n}" for part, n in percents.items()))
operators = [f"O{n},o{n}@x.test,operator" for n in range(OPERATORS)]
write("crew", "name,email,role", ["Lee,lee@x.test,lead", *operators])

arguments = (
    f". --dry-run --boards-per-hour {RATE} --counted-at {COUNTED_AT.isoformat()}"
    f" --start {START.isoformat()} --shift-end {SHIFT_END.isoformat()}"
)


def rows(section, title):
    heading, _, *lines = section.splitlines()
    assert heading == f"{title}: {len(lines)}"
    return [re.split("  +", line) for line in lines]


def plan(*more):
    result = subprocess.run(
        [os.environ["PROGRAM"], *arguments.split(), *more],
        env={**os.environ, "TZ": "UTC"},
        capture_output=True,
        text=True,
        timeout=60,
    )
    assert result.returncode == 1, result.stderr
    _, first, second, third = result.stdout.split("\n\n")
    return rows(first, "UNCOVERED"), rows(second, "SPLICES"), rows(third, "NO SPLICE THIS SHIFT")


def moment(shown):
    return datetime.strptime(f"2027 {'' if ' ' in shown else '7 Jan '}{shown}", "%Y %d %b %H:%M:%S")


def runout(slot, added=0):
    part, remaining, picks = slots[slot]
    remaining += added
    boards = (remaining - remaining * Fraction(percents[part]) / 100) // picks
    return COUNTED_AT + timedelta(seconds=math.floor(boards * 3600 / Fraction(RATE)))


def check_first_runouts(options):
    uncovered, splices, not_due = plan(*options)

    reels = [row[:3] for row in uncovered] + [row[2:5] for row in splices] + not_due
    assert sorted(slot for slot, _, _ in reels) == sorted(slots)
    for slot, part, shown in reels:
        assert part == slots[slot][0]
        assert moment(shown) == runout(slot) if slots[slot][2] else shown == "not on this job"

    for slot, _, _ in not_due:
        assert slots[slot][2] == 0 or runout(slot) > SHIFT_END + timedelta(minutes=30)

    return splices


SPLICE_TIME, MARGIN = timedelta(minutes=3), timedelta(minutes=5)
spares = {f"R{n}": (random.choice(parts), random.randrange(2000)) for n in range(SLOTS)}
write("spares", "reel,part,remaining", (f"{r},{part},{n}" for r, (part, n) in spares.items()))


def has_no_window(previous, time, working_times):
    return time <= SHIFT_END + timedelta(minutes=30) and not any(
        (end := max(previous, since) + SPLICE_TIME) <= until and end < time
        for since, until in working_times
    )


# The runouts are settled again here. Only whether the crew had time is the program's.
def check_with_spares(options, working_times):
    uncovered, splices, not_due = plan("--spares", "spares.csv", *options)

    stock = {part: [] for part in parts}
    for reel, (part, _) in spares.items():
        stock[part].append(reel)

    spliced = {(row[2], moment(row[4])): row for row in splices}
    pending = [(runout(s), at, s, 0, START) for at, s in enumerate(slots) if slots[s][2]]
    heapq.heapify(pending)
    expected_uncovered, expected_not_due = [], []
    while pending:
        time, at, slot, added, previous = heapq.heappop(pending)
        if time > SHIFT_END + timedelta(minutes=30):
            expected_not_due.append((slot, time))
            continue

        shelf, too_soon = stock[slots[slot][0]], time + SPLICE_TIME + MARGIN
        reel = "none"
        for offered in shelf:
            next_time = runout(slot, added + spares[offered][1])
            if next_time > too_soon and not has_no_window(time, next_time, working_times):
                reel = offered
                break
            if next_time > too_soon and reel == "none":
                reel = offered

        if reel != "none":
            shelf.remove(reel)
        if row := spliced.pop((slot, time), None):
            assert row[5] == reel and moment(row[0]) >= previous and moment(row[1]) < time
            added += spares[reel][1]
            heapq.heappush(pending, (runout(slot, added), at, slot, added, time))
        else:
            expected_uncovered.append((slot, time, reel))

    assert not spliced
    assert [(row[0], moment(row[2]), row[3]) for row in uncovered] == expected_uncovered
    assert all((reel == "none") == (why == "no spare reel") for *_, reel, why in uncovered)
    on_job = [(slot, moment(shown)) for slot, _, shown in not_due if slots[slot][2]]
    assert on_job == expected_not_due
    assert sorted(row[0] for row in uncovered + not_due) == sorted(slots)

    return splices


def check_windows(splices, working_times):
    free_at = {}
    for start, end, _, _, shown_runout, *_, operator in splices:
        start, end = moment(start), moment(end)
        assert start >= free_at.get(operator, START) and end == start + SPLICE_TIME
        assert end < moment(shown_runout)
        assert any(since <= start and end <= until for since, until in working_times)
        free_at[operator] = end

    # There's more work than the crew can do, so everyone is busy all shift.
    rounds = sum((until - since) // SPLICE_TIME for since, until in working_times)
    assert len(splices) == OPERATORS * rounds


BREAK_START, BREAK_END = datetime(2027, 1, 7, 10, 1, 30), datetime(2027, 1, 7, 10, 32)
with_break = ["--break-start", BREAK_START.isoformat(), "--break-end", BREAK_END.isoformat()]
for options, working_times in [
    ([], [(START, SHIFT_END)]),
    (with_break, [(START, BREAK_START), (BREAK_END, SHIFT_END)]),
]:
    check_windows(check_first_runouts(options), working_times)
    check_windows(check_with_spares(options, working_times), working_times)
