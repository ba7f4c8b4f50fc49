#!/usr/bin/env python3
"""Checks in Chromium that a borrowed singer doesn't even finish the note that's sounding.

It also checks that the farewells are sung in their singers' voices, and that Undo cuts one off.

A page test can't see Web Audio, so this serves the built site with last_note.js added to it, and
waits for that to post its verdict.
"""
import os
import queue
import shutil
import signal
import subprocess
import sys
import tempfile
import threading
from functools import partial
from http.server import SimpleHTTPRequestHandler, ThreadingHTTPServer
from pathlib import Path

verdicts = queue.Queue()


class Handler(SimpleHTTPRequestHandler):
    def do_POST(self):
        verdict = self.rfile.read(int(self.headers["Content-Length"])).decode()
        self.send_response(204)
        self.end_headers()
        verdicts.put(verdict)

    def log_message(self, *_):
        pass


def serve(site):
    shutil.copytree(os.environ["SITE"], site)
    shutil.copy(Path(__file__).with_suffix(".js"), site)
    page = site / "index.html"
    script = b'<script type="module" src="/last_note.js"></script>'
    page.write_bytes(page.read_bytes().replace(b"</head>", script + b"</head>"))
    server = ThreadingHTTPServer(("127.0.0.1", 0), partial(Handler, directory=site))
    threading.Thread(target=server.serve_forever, daemon=True).start()
    return f"http://127.0.0.1:{server.server_port}/"


def verdict_at(address, profile):
    chromium = os.environ.get("CHROME") or os.environ.get("CHROME_PATH") or "chromium"
    flags = ["--headless", "--disable-background-networking", f"--user-data-dir={profile}"]
    if os.geteuid() == 0:
        flags.append("--no-sandbox")  # Chromium's own sandbox doesn't support root.
    with subprocess.Popen([chromium, *flags, address], start_new_session=True) as browser:
        try:
            return verdicts.get(timeout=120)
        except queue.Empty:
            return "The page gave no verdict."
        finally:
            os.killpg(browser.pid, signal.SIGKILL)


with tempfile.TemporaryDirectory(ignore_cleanup_errors=True) as folder:
    verdict = verdict_at(serve(Path(folder, "site")), Path(folder, "profile"))
sys.exit(0 if verdict == "ok" else verdict)
