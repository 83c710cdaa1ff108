#!/usr/bin/env python3
"""The clock takes the alarm's color for its last thirty seconds."""
import sys

sys.dont_write_bytecode = True
from chromium import open_tab

ALARM = "rgb(255, 138, 114)"

with open_tab() as tab:
    tab.resize(320, 480)
    tab.load()
    tab.run("frameRate = 25; await click('The apprentice', 'Wheel 3', 'Chalk mark 600', 'Hurry')")
    usual, last_usual, late = [tab.run(f"""
        const clock = find('[role=timer]')
        while (clock.textContent != '{left}') await frame()
        return getComputedStyle(clock).color
    """) for left in ["4:00", "0:31", "0:30"]]

assert usual == last_usual != ALARM and late == ALARM, (usual, last_usual, late)
