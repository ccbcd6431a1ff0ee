#!/usr/bin/env python3
"""On any screen, the lawn's card is whole, and larger text doesn't make it cover more washing."""
import json

from parts.windows import each_screen, fullest_moments, open_garden, report

faults = []
with open_garden() as tab:
    for moment in fullest_moments(tab):
        usual_boxes = {}
        for screen in each_screen(tab):
            if screen.font_size == 16:
                usual_boxes[screen] = tab.run("boxOf(one('.lawn-card')).toJSON()")
            usual = json.dumps(usual_boxes[screen._replace(font_size=16)])
            faults += [f"{moment}, {screen}: {fault}" for fault in tab.run(f"cardFaults({usual})")]

report(faults)
