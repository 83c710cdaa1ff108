#!/usr/bin/env python3
"""Spokes never make any pixel flash more than three times in a second, while their motion changes."""
import sys

sys.dont_write_bytecode = True
from chromium import open_tab

# Each is a rate for the apprentice's wheel 3, and a move that's made two seconds later.
MOVES = [
    (720, ""),
    (300, "await hold('W', 2)"),
    (300, "await press('h'); await hold('W', 2)"),
    (437, "await hold('s', 3)"),
    (600, "await hold('S', 1)"),
    (300, "await repeat(2.5, 60, step => dial(304 + 4 * step))"),
    (600, "await repeat(2, 8, step => dial(step % 2 ? 599 : 601))"),
    (600, "await hold('D', 0.5)"),
    (600, "await repeat(2, 60, step => brake(121 + step))"),
    (437, "await hold('A', 1)"),
    (600, "await repeat(3, 60, step => dial(step % 38 < 30 ? 720 : 600))"),
    (384, "await click('Wheel 1')"),
]

REPLAY = """
    await click('The apprentice', 'Wheel 3')
    await repeat(15, 4, step => dial(300 + 10 * step))
    await click('Clock out', 'Go to inspection', 'Chart wheel 3')
    await slide('Moment', 0)
    return flashesOf([filling('.seen canvas')], () => repeat(2, 30, step => slide('Moment', step)))
"""

counts = {}
with open_tab() as tab:
    tab.resize(860, 700)
    tab.set_media({"prefers-reduced-motion": "reduce"})
    for rate, move in MOVES:
        tab.load()
        counts[f"from {rate}, {move}"] = tab.run(f"""
            await click('The apprentice', 'Wheel 3')
            await dial({rate})
            await wait(1)
            return flashesOf([onTheFloor(3), filling('#close-up')], async () => {{ {move} }})
        """)

    tab.load()
    counts["the replay of a sweep"] = tab.run(REPLAY)

for name, flashes in counts.items():
    print(flashes, name)

assert counts["from 720, "] == [2, 2], "two spokes a second should be seen as two flashes"
assert all(most <= 3 for flashes in counts.values() for most in flashes)
