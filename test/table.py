#!/usr/bin/env python3
"""On any screen, each of Friday's garments has room on the table, over a label that's whole."""
from parts.windows import each_screen, open_garden, report, start

faults = []
with open_garden() as tab:
    for minder, keys in [("nobody", "ph"), ("Gran", "pg")]:
        start(tab, "Friday")
        tab.press(*keys)
        tab.run_until("all('.verdict').length == 18")
        tab.press("p")

        tab.resize(1024, 640)
        tab.settle()
        if not tab.run("all('.verdict').every(it => isWithin(boxOf(it), boxOf(one('.verdicts'))))"):
            faults.append("they aren't all in view at 1024x640")

        for screen in each_screen(tab):
            found = tab.run("{ await frame(); return tableFaults() }")
            faults += [f"minded by {minder}, {screen}: {fault}" for fault in found]

report(faults)
