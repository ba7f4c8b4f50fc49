#!/usr/bin/env python3
"""Checks in Chromium that a borrowed singer doesn't even finish the note that's sounding.

It also checks that the farewells are sung in their singers' voices, and that Undo cuts one off.

A page test can't see Web Audio, so this serves the built site with last_note.js added to it, and
waits for that to post its verdict.
"""
import os
import queue
import shutil
import sys
import tempfile
from pathlib import Path

import harness

verdicts = queue.Queue()


class Handler(harness.QuietHandler):
    def do_POST(self):
        verdict = self.rfile.read(int(self.headers["Content-Length"])).decode()
        self.send_response(204)
        self.end_headers()
        verdicts.put(verdict)


def copy_site_with_script(folder):
    shutil.copytree(os.environ["SITE"], folder, dirs_exist_ok=True)
    shutil.copy(Path(__file__).with_suffix(".js"), folder)
    page = Path(folder, "index.html")
    script = b'<script type="module" src="/last_note.js"></script>'
    page.write_bytes(page.read_bytes().replace(b"</head>", script + b"</head>"))


with tempfile.TemporaryDirectory() as site:
    copy_site_with_script(site)
    with harness.chromium(harness.serve(site, Handler)):
        try:
            verdict = verdicts.get(timeout=120)
        except queue.Empty:
            verdict = "The page gave no verdict."
sys.exit(0 if verdict == "ok" else verdict)
