#!/usr/bin/env python3
"""Words can be read whole on a small screen, and in a larger font."""
import sys

sys.dont_write_bytecode = True
from chromium import open_tab

faults = []


def set_font_size(tab, pixels):
    tab.send("Page.setFontSizes", fontSizes={"standard": pixels})


def check_longest_phrase(tab, font_size, width, height):
    set_font_size(tab, font_size)
    tab.resize(width, height)
    tab.load()
    tab.run("frameRate = 25; await click('The apprentice', 'Chalk mark 720')")
    seen = [tab.run(f"""
        await brake({notches})
        await wait(1.5)
        return [find('.seems').textContent, spills('.seems'), places('fieldset :is(input, button)')]
    """) for notches in [132, 134]]

    assert [phrase for phrase, _, _ in seen] == [
        "Seems to stand still", "Seems to barely creep backward"]
    where = f"at {width} by {height}, font size {font_size}"
    faults.extend(f"{spill} {where}" for _, spills, _ in seen for spill in spills)
    if seen[0][2] != seen[1][2]:
        faults.append(f"the controls moved {where}")


def check_report(tab):
    set_font_size(tab, 16)
    tab.resize(320, 568)
    tab.load()
    tab.run("await click('The full dozen', 'Clock out', 'Go to inspection')")
    faults.extend(tab.run("return spills('.badge, figcaption b')"))


with open_tab() as tab:
    for window in [(16, 320, 568), (20, 360, 660), (20, 844, 390)]:
        check_longest_phrase(tab, *window)
    check_report(tab)

assert not faults, "\n".join(faults)
