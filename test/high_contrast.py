#!/usr/bin/env python3
"""Every picture, and the chart's legend, can be read in a high-contrast theme, from the screen's own pixels."""
import sys

sys.dont_write_bytecode = True
from chromium import open_tab

# A second and a speed at which the chart has each thing that its legend names.
PLOTTED = {
    "truth": (9, 50), "seen": (6, -10), "visit": (6, -45), "fooled": (1, -45), "passing": (9, 2),
}

faults = []


def luminance(color):
    levels = [c / 255 / 12.92 if c <= 10 else ((c / 255 + 0.055) / 1.055) ** 2.4 for c in color]
    return 0.2126 * levels[0] + 0.7152 * levels[1] + 0.0722 * levels[2]


def contrast(one, other):
    dark, light = sorted([luminance(one), luminance(other)])
    return (light + 0.05) / (dark + 0.05)


def photograph(tab, theme):
    tab.set_media({"forced-colors": "active", "prefers-color-scheme": theme} if theme else {})
    tab.run(f"await develop('{tab.send('Page.captureScreenshot')['data']}')")


def plotted(tab, second, rpm):
    """The chart shows the first ten seconds, and reaches 60 rpm either way."""
    return tab.run(f"""
        const {{ x, y, width, height }} = places('#chart')[0]
        return colorAt(x + 50 + (width - 66) * {second} / 10, y + height / 2 - (height - 52) * {rpm} / 120)
    """)


def check_chart(tab, theme):
    photograph(tab, theme)
    for name, spot in PLOTTED.items():
        swatch = tab.run(f"""
            const {{ x, y, height }} = places('.legend .{name}')[0]
            return colorAt(x + 3, y + height / 2)
        """)
        if any(abs(own - due) > 3 for own, due in zip(swatch, plotted(tab, *spot))):
            faults.append(f"the swatch for {name} doesn't match the chart in a {theme} theme")

    for name, spot, behind in [
        ("cursor", (2, -45), (1, -45)), ("true speed", (9, 50), (9, 40)),
        ("motion seen", (6, -10), (6, -20)),
    ]:
        if contrast(plotted(tab, *spot), plotted(tab, *behind)) < 3:
            faults.append(f"the {name} doesn't stand out in a {theme} theme")


def check_canvases(tab, screen):
    """Each is drawn for a dark panel, so it should look just as it does in the usual theme."""
    seen = {}
    for theme in [None, "light", "dark"]:
        photograph(tab, theme)
        seen[theme] = tab.run("""
            return places('canvas').map(({ x, y, width, height }) => Array.from({ length: 49 },
              (_, at) => colorAt(x + width * (at % 7 + 1) / 8, y + height * (at / 7 + 1 | 0) / 16)))
        """)
        for index, (own, due) in enumerate(zip(seen[theme], seen[None])):
            if own != due:
                faults.append(f"canvas {index + 1} of the {screen} changes in a {theme} theme")


with open_tab() as tab:
    tab.resize(1280, 900)
    tab.load()
    tab.run("""
        frameRate = 25
        await click('The apprentice', 'Wheel 3')
        for (const mark of [600, 720]) {
          await dial(mark)
          await wait(4.08)
        }
    """)
    check_canvases(tab, "shift")
    tab.run("await click('Clock out', 'Go to inspection'); await wait(0.6)")
    check_canvases(tab, "report")
    for theme in ["light", "dark"]:
        check_chart(tab, theme)

assert not faults, "\n".join(faults)
