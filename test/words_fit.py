#!/usr/bin/env python3
"""Words can be read whole on a small screen, and in a larger font."""
import sys

sys.dont_write_bytecode = True
from chromium import open_tab

WINDOWS = [(width, 660) for width in [*range(320, 420, 8), *range(500, 1300, 60)]]
WINDOWS += [(568, 320), (667, 375), (844, 390), (1280, 800)]

faults = []


def set_font_size(tab, pixels):
    tab.send("Page.setFontSizes", fontSizes={"standard": pixels})


def check_longest_phrase(tab, font_size, width, height):
    set_font_size(tab, font_size)
    tab.resize(width, height)
    tab.load()
    tab.run("frameRate = 25; await click('The apprentice', 'Chalk mark 720')")
    seen = [tab.run(f"""
        await brake({notches})
        await wait(1.5)
        return [find('.seems').textContent, spills('.seems'), places('fieldset :is(input, button)')]
    """) for notches in [132, 134]]

    assert [phrase for phrase, _, _ in seen] == [
        "Seems to stand still", "Seems to barely creep backward"]
    where = f"at {width} by {height}, font size {font_size}"
    faults.extend(f"{spill} {where}" for _, spills, _ in seen for spill in spills)
    if seen[0][2] != seen[1][2]:
        faults.append(f"the controls moved {where}")


def check_report(tab):
    set_font_size(tab, 16)
    tab.resize(320, 568)
    tab.load()
    tab.run("await click('The full dozen', 'Clock out', 'Go to inspection')")
    faults.extend(tab.run("return spills('.badge, figcaption b')"))


def check_any_window(tab, title):
    """The longest words are put in by hand, since no one shift has them all."""
    tab.load()
    tab.run(f"await click('{title}')")
    for font_size, narrowest in [(20, 360), (16, 320)]:
        set_font_size(tab, font_size)
        for width, height in [window for window in WINDOWS if window[0] >= narrowest]:
            tab.resize(width, height)
            seen = [tab.run(f"""
                reword('.seems', '{phrase}')
                return [spills('.seems'), places('fieldset :is(input, button)')]
            """) for phrase in ["Shaken loose", "Seems to barely creep backward"]]

            where = f"in {title} at {width} by {height}, font size {font_size}"
            faults.extend(f"{spill} {where}" for spills, _ in seen for spill in spills)
            if seen[0][1] != seen[1][1]:
                faults.append(f"the controls moved {where}")

    tab.run("await click('Clock out', 'Go to inspection')")
    tab.run("""
        reword('.badge', 'Too slow')
        reword('tbody tr:first-child > :nth-child(3)', '1888.8')
        reword('tbody tr > :nth-child(4)', '288 s')
        reword('.seen b', '119.9 rpm backward')
        reword('.truth b', 'stopped')
    """)

    for column in ["Wheel", "Verdict"]:
        tab.run(f"findAll('th button').find(it => it.textContent.trim() == '{column}').click()")
        for width, height in WINDOWS:
            tab.resize(width, height)
            spills = tab.run("return spills('.badge, figcaption b')")
            faults.extend(f"{spill} in {title}'s report at {width} by {height}" for spill in spills)


with open_tab() as tab:
    for window in [(16, 320, 568), (20, 360, 660), (20, 844, 390)]:
        check_longest_phrase(tab, *window)
    check_report(tab)
    for title in ["The full dozen", "Piecework"]:
        check_any_window(tab, title)

assert not faults, "\n".join(dict.fromkeys(faults))
