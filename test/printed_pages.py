#!/usr/bin/env python3
"""Prints librettos in Chromium, and checks that each heading is with what it heads.

A page test can't see where the pages break, so this prints to PDF and reads the words back.
"""
import base64
import json
import os
import re
import sys
import unicodedata
import zlib
from pathlib import Path

import harness

CODES = ["monday-oxpdsddoxfozafrfoefomoxvmfmommo", "monday-oifdoidoddoxfofoemodfo"]
CODES += sorted(file.stem for file in Path("site/src/pinned/librettos").iterdir())

# Each is a width and a height, in inches: A4 and Letter, upright and sideways.
PAPERS = [(8.27, 11.69), (8.5, 11), (11.69, 8.27), (11, 8.5)]

# These bring each of one libretto's headings to the foot of a page.
ODD_PAPERS = [(8.5, 8 + step / 8) for step in range(32)]

# This has the room of an A4 page with no margins, which that libretto's last words just fill.
ODD_PAPERS.append((9.06, 12.48))

# For each heading, the pieces of text that belong on one page with it. The pictures keep their
# places, but aren't drawn, since that takes ten times as long.
GROUPS = """(async () => {
  while (!document.querySelector(".libretto")) await new Promise(resolve => setTimeout(resolve, 10));
  for (const picture of document.querySelectorAll("svg")) picture.style.visibility = "hidden";
  return [...document.querySelectorAll(".libretto h3")].map(heading => {
    const block = heading.closest(".act") ?? heading;
    const parts = block.nextElementSibling.querySelectorAll("h4, p, dd");
    return [block, ...parts].map(part => part.textContent);
  });
})()"""


class Tab:
    """Opens a tab in Chromium, and drives it by the DevTools protocol."""

    def __init__(self, process):
        self.process = process
        self.unread = b""
        self.session = {}
        target = self.call("Target.createTarget", url="about:blank")
        self.session = self.call("Target.attachToTarget", flatten=True, **target)
        self.call("Page.enable")

    def message_with(self, key, value):
        while True:
            while b"\0" not in self.unread:
                self.unread += self.process.stdout.read1() or sys.exit("Chromium has stopped.")
            text, self.unread = self.unread.split(b"\0", 1)
            if (message := json.loads(text)).get(key) == value:
                return message

    def send(self, method, **params):
        request = {"id": 1, "method": method, "params": params, **self.session}
        self.process.stdin.write(json.dumps(request).encode() + b"\0")
        self.process.stdin.flush()

    def call(self, method, **params):
        self.send(method, **params)
        return self.message_with("id", 1)["result"]

    def visit(self, address):
        self.send("Page.navigate", url=address)
        self.message_with("method", "Page.loadEventFired")

    def value_of(self, script):
        reply = self.call("Runtime.evaluate", expression=script, awaitPromise=True, returnByValue=True)
        return reply["result"]["value"]

    def pdf(self, width, height):
        reply = self.call("Page.printToPDF", paperWidth=width, paperHeight=height)
        return base64.b64decode(reply["data"])


def letters(text):
    """Print adds line breaks, ligatures and capitals, so only this much is compared."""
    return re.sub(r"\W", "", unicodedata.normalize("NFKC", text)).lower()


def pages_of(pdf):
    """The letters on each page. This reads just the kind of PDF that Chromium writes."""
    objects = dict(re.findall(rb"\n(\d+) 0 obj\n(.*?)\nendobj(?=\n)", pdf, re.S))

    def stream(name, holder):
        number = re.search(name + rb" (\d+) 0 R", holder)[1]
        head, contents = objects[number].split(b"stream\n", 1)
        return (zlib.decompress(contents) if b"/FlateDecode" in head else contents).decode()

    def alphabet(font):
        table = stream(b"/ToUnicode", font).split("endcodespacerange")[1]
        glyphs = {}
        for first, last, code in re.findall(r"^<(\w+)> (?:<(\w+)> )?<(\w+)>$", table, re.M):
            text = bytes.fromhex(code).decode("utf-16-be")
            for step, glyph in enumerate(range(int(first, 16), int(last or first, 16) + 1)):
                glyphs[glyph] = text[:-1] + chr(ord(text[-1]) + step)
        return glyphs

    def words_on(page):
        fonts = {name.decode(): objects[at] for name, at in re.findall(rb"/(F\d+) (\d+) 0 R", page)}
        words = ""
        for font, run in re.findall(r"/(F\d+) \S+ Tf|<(\w+)> Tj", stream(b"/Contents", page)):
            if font:
                glyphs = alphabet(fonts[font])
                digits = "..?" if b"/Type3" in fonts[font] else "...."
            words += "".join(glyphs.get(int(glyph, 16), "") for glyph in re.findall(digits, run))
        return letters(words)

    return [words_on(body) for body in objects.values() if body.startswith(b"<</Type /Page\n")]


def complaints(tab, site):
    for code in CODES:
        tab.visit(f"{site}?libretto={code}")
        groups = tab.value_of(GROUPS)
        assert len(groups) == 4, groups
        for paper in PAPERS + (ODD_PAPERS if code == CODES[0] else []):
            pages = pages_of(tab.pdf(*paper))
            for group in groups:
                if not any(all(letters(part) in page for part in group) for page in pages):
                    yield f"{code} on {paper}: {group[0]!r} is parted from what it heads."
            if not all(pages):
                yield f"{code} on {paper}: a page is blank."


with harness.chromium("--remote-debugging-pipe") as browser:
    found = list(complaints(Tab(browser), harness.serve(os.environ["SITE"])))
sys.exit("\n".join(found) or 0)
