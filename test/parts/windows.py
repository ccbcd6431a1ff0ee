"""What the scripts share: the windows to try, and the moments when the page is fullest."""
import collections
import os
import pathlib
import random
import sys

from . import chromium

Screen = collections.namedtuple("Screen", "width height pointer font_size")


def is_promised(width, height):
    """Whether README.md promises a good layout in this window."""
    return (width >= 480 and height >= 320) or (width >= 360 and height >= 380)


def windows_to_try():
    """The smallest, both sides of each change in the layout, and some at random.

    For a longer search by hand, give a script the number of random ones.
    """
    widths = [360, 393, 412, 479, 480, 512, 560, 561, 600, 683, 860, 861, 1000, 1920]
    heights = [320, 380, 420, 500, 501, 520, 620, 1080]
    windows = [(width, height) for width in widths for height in heights]
    windows += [(480, 360), (481, 360), (381, 380), (666, 500), (668, 500), (802, 501), (619, 619)]
    windows += [(619, 501), (620, 501), (360, 626), (397, 757), (1604, 667)]
    rng = random.Random(1)
    for _ in range(int(sys.argv[1]) if len(sys.argv) > 1 else 30):
        windows.append((round(360 * 6 ** rng.random() ** 2), round(320 * 4 ** rng.random() ** 2)))
    return [window for window in windows if is_promised(*window)]


def open_garden():
    measures = pathlib.Path(__file__).with_name("layout.js").read_text()
    return chromium.open_site(os.environ["SITE"], measures)


def start(tab, weekday):
    """Starts this day from the board and pauses it, with Gran sent away."""
    tab.resize(1024, 640)
    tab.press("d")
    tab.run(f"all('.row-link').find(link => link.textContent == '{weekday}').click()")
    tab.press("p")
    if tab.run("one('.tools button').ariaPressed") == "true":
        tab.press("g")


def run_to(tab, time):
    tab.press("p")
    tab.run_until(f"one('[role=timer]').textContent == '{time}'")
    tab.press("p")


def fullest_moments(tab):
    """Goes to the longest names, lists, warnings and cards, and yields a name for each moment."""
    start(tab, "Thursday")
    tab.press("g")
    run_to(tab, "11:19")
    yield "Thursday at 11:19"
    run_to(tab, "1:45")
    assert tab.run("!!one('.grans')")
    yield "Gran's Thursday at 1:45"
    start(tab, "Wednesday")
    tab.press(*"no" * 15, *"nnnnf")
    run_to(tab, "3:35")
    yield "Wednesday at 3:35"
    run_to(tab, "4:10")

    # No one day has the longest words for every layer on the card, so they're written in.
    tab.run(
        "all('.garment-card li')"
        ".forEach(it => it.innerText = it.innerText.replace(/:.*/, ': a damp spot'))"
    )
    yield "Wednesday at 4:10"
    start(tab, "Friday")
    run_to(tab, "3:05")
    yield "Friday at 3:05"


def each_screen(tab):
    """Goes through the windows with a mouse, and then with a touch screen's larger buttons.

    All of them have font sizes of 16 and 24 px, and some have each size in between.
    """
    windows = windows_to_try()
    for pointer in ["mouse", "touch"]:
        tab.set_touch_screen(pointer == "touch")
        for font_size in range(16, 25):
            tab.set_font_size(font_size)
            for width, height in windows if font_size in [16, 24] else windows[font_size - 17 :: 19]:
                tab.resize(width, height)
                yield Screen(width, height, pointer, font_size)


def report(faults):
    """Ends the script, with some of the faults if there are any."""
    print(*faults[:: max(len(faults) // 20, 1)], f"{len(faults)} faults", sep="\n")
    sys.exit(1 if faults else 0)
