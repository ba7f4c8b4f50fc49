"""Serves a site, and starts and stops Chromium, for the scripts in this folder."""
import os
import signal
import subprocess
import tempfile
import threading
from contextlib import contextmanager
from functools import partial
from http.server import SimpleHTTPRequestHandler, ThreadingHTTPServer


class QuietHandler(SimpleHTTPRequestHandler):
    def log_message(self, *_):
        pass


def serve(site, handler=QuietHandler):
    """Serves this folder until the script ends, and returns its address."""
    server = ThreadingHTTPServer(("127.0.0.1", 0), partial(handler, directory=site))
    threading.Thread(target=server.serve_forever, daemon=True).start()
    return f"http://127.0.0.1:{server.server_port}/"


@contextmanager
def chromium(*arguments):
    """Runs Chromium with an empty profile, and afterward kills it and all that it has started.

    With --remote-debugging-pipe, Chromium reads commands from file 3 and answers on file 4. Those
    are the stdin and stdout of the process that this yields.
    """
    program = os.environ.get("CHROME") or os.environ.get("CHROME_PATH") or "chromium"
    command = ["sh", "-c", 'exec "$@" 3<&0 4>&1 >&2', "sh", program]
    with tempfile.TemporaryDirectory(ignore_cleanup_errors=True) as profile:
        command += ["--headless", "--disable-background-networking", f"--user-data-dir={profile}"]
        if os.geteuid() == 0:
            command.append("--no-sandbox")  # Chromium's own sandbox doesn't support root.
        pipes = {"stdin": subprocess.PIPE, "stdout": subprocess.PIPE}
        with subprocess.Popen([*command, *arguments], start_new_session=True, **pipes) as process:
            try:
                yield process
            finally:
                os.killpg(process.pid, signal.SIGKILL)
