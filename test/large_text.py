#!/usr/bin/env python3
"""The game can be played with the browser's font size set larger, and its text grows if it can."""
from parts.windows import open_garden, run_to, start


def text_size(selector):
    return tab.run(f"parseFloat(getComputedStyle(one('{selector}')).fontSize)")


def expect_the_bar_to_be_whole(*texts):
    assert tab.run("all('.clock span').map(span => span.textContent)") == list(texts)
    assert not (faults := tab.run("barFaults()")), faults


with open_garden() as tab:
    start(tab, "Monday")
    tab.set_font_size(24)
    tab.resize(683, 650)
    tab.tap(352, 364)
    tab.tap(352, 364)
    card = tab.run("all('.garment-card :is(h2, button)').map(it => it.textContent)")
    assert card == ["Left sock", "Fold again", "Bring in"], card
    expect_the_bar_to_be_whole("Rain at four", "0 of 13 dry")

    start(tab, "Monday")
    tab.resize(360, 740)
    tab.press("n")
    assert tab.run("one('.garment-card h2').textContent") == "Sailor shirt"
    assert not tab.run("overlap(boxOf(one('.lawn-card')), inGarden(0, 60, 128, 80))")
    expect_the_bar_to_be_whole("Rain at four", "0 of 13 dry")

    run_to(tab, "3:05")
    for font_size, width, height in [(20, 900, 600), (24, 1024, 640)]:
        tab.set_font_size(font_size)
        tab.resize(width, height)
        expect_the_bar_to_be_whole("Rain in 55 min", "6 of 13 dry")

    # These windows have room for all that's asked, and the help, which scrolls, needs less.
    tab.run("one('[aria-label=\"How to play\"]').click()")
    tab.settle()
    everything = [".garment-card h2", ".garment-card li", ".ledger li", ".score", ".tools button"]
    for width, height, selectors in [
        (1920, 1080, everything),
        (1024, 1366, everything),
        (683, 650, [".help p"]),
    ]:
        tab.resize(width, height)
        tab.set_font_size(16)
        usual = [text_size(selector) for selector in selectors]
        tab.set_font_size(24)
        growth = [round(text_size(it) / was, 2) for it, was in zip(selectors, usual)]
        assert growth == [1.5] * len(selectors), (width, height, growth)
