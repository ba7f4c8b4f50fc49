#!/usr/bin/env python3
"""Pins the stories that the same links tell now. Run it only for a change that's meant."""
import json
import subprocess
from pathlib import Path

here = Path(__file__).parent


def text_of(expression):
    line = expression + '.join("\\n")'
    command = ["stet", "eval", here / "stories.tests", "--for", "5m", "--json", line]
    report = json.loads(subprocess.run(command, check=True, stdout=subprocess.PIPE).stdout)
    return json.loads(report["lines"][0]["cases"][0]["results"][0]) + "\n"


for file in (here / "librettos").iterdir():
    file.write_text(text_of(f'libretto(opera_of("{file.stem}"))'), encoding="utf-8")
(here / "links.txt").write_text(text_of("links.lines().map(line => pin(line.cut(' ').0))"))
(here / "nights.txt").write_text("".join(text_of(f"[pin_night(Night.all[{i}])]") for i in range(7)))
