#!/usr/bin/env python3
"""In any window, the top bar, the list and Undo are whole and in reach, and cover no washing."""
from parts.windows import fullest_moments, open_garden, report, windows_to_try

faults, places_of_tools = [], {}
with open_garden() as tab:
    for moment in fullest_moments(tab):
        for width, height in windows_to_try():
            tab.resize(width, height)
            found = tab.run("barFaults()")
            place = tab.run("boxOf(one('.tools')).toJSON()")
            if places_of_tools.setdefault((width, height), place) != place:
                found.append("the row of buttons has moved")
            faults += [f"{moment}, {width}x{height}: {fault}" for fault in found]

report(faults)
