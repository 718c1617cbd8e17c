#!/usr/bin/env python3
# Rescues 500,000 issues over real sockets in several runs that are killed, and compares the archive
# with that of one run without a journal.
import filecmp
import http.server
import json
import os
import subprocess
import threading
import urllib.parse

IDS = range(1, 500_001)
FIELDS = "title,body"

fetched = []  # The offset of each page of several issues that was sent with fields.
hold_at = None  # A page from this offset on waits until `released`.
held, released = threading.Event(), threading.Event()


class Tracker(http.server.BaseHTTPRequestHandler):
    def do_GET(self):
        query = dict(urllib.parse.parse_qsl(urllib.parse.urlsplit(self.path).query))
        offset, limit = int(query["offset"]), int(query["limit"])
        names = query["fields"].split(",")[1:]
        if names and limit > 1:
            if hold_at is not None and offset >= hold_at:
                held.set()
                released.wait(120)
                return
            fetched.append(offset)

        ids = (IDS if query["order"] == "asc" else IDS[::-1])[offset : offset + limit]
        issues = [{"id": id} | {name: f"{name}\n{id}" for name in names} for id in ids]
        body = json.dumps({"total": len(IDS), "issues": issues}).encode()
        self.send_response(200)
        self.send_header("Content-Length", str(len(body)))
        self.end_headers()
        self.wfile.write(body)

    def log_message(self, *_):
        pass


listener = http.server.ThreadingHTTPServer(("127.0.0.1", int(os.environ["PORT"])), Tracker)
threading.Thread(target=listener.serve_forever, daemon=True).start()


def start(archive, *options):
    tracker = f"http://127.0.0.1:{listener.server_port}/api"
    arguments = [tracker, archive, "--fields", FIELDS, "--page-size", "1000", *options]
    return subprocess.Popen([os.environ["PROGRAM"], *arguments])


assert start("unbroken.json").wait(120) == 0
fetched.clear()

for hold_at in [100_000, 350_000]:
    held.clear()
    run = start("resumed.json", "--journal", "j")
    try:
        assert held.wait(120)
        assert start("other.json", "--journal", "j").wait(120) == 4
    finally:
        run.kill()
        run.wait()

hold_at = None
released.set()
assert start("resumed.json", "--journal", "j").wait(120) == 0
assert filecmp.cmp("unbroken.json", "resumed.json", shallow=False)
assert fetched == list(range(0, len(IDS), 1000)), "a page was fetched twice, or not at all"
