#!/usr/bin/env python3
"""On any screen, the top bar, the list and Undo are whole and in reach, and cover no washing."""
from parts.windows import each_screen, fullest_moments, open_garden, report

faults, places_of_tools = [], {}
with open_garden() as tab:
    for moment in fullest_moments(tab):
        for screen in each_screen(tab):
            found, place = tab.run("[barFaults(), boxOf(one('.tools')).toJSON()]")
            first = places_of_tools.setdefault(screen, place)

            # Chromium shares a font among nearly equal sizes, so a word's width varies by a hair.
            if any(abs(place[side] - first[side]) > 0.5 for side in place):
                found.append("the row of buttons has moved")
            faults += [f"{moment}, {screen}: {fault}" for fault in found]

report(faults)
