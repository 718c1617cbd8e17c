#!/usr/bin/env python3
# Rescues a large tracker over real sockets, and compares the whole archive with what's expected.
# The tracker looks one record ahead, has hiccups, and crashes in a different way for each record.
import http.server
import itertools
import json
import os
import subprocess
import threading
import urllib.parse

NEWEST = int(os.environ.get("ISSUES", 50_000))
FIELDS = ["title", "body", "state", "author", "labels", "created_at", "comments"]
CRASHES = ["500", "404", "drop", "cut", "html", "not_utf8"]

ids = {
    "tracker": [id for id in range(1, NEWEST + 1) if id % 1000 != 1],
    "mirror": range(1, NEWEST // 2),
}
damaged_ids = range(500, NEWEST, 1000)
damaged_field = dict(zip(damaged_ids, itertools.cycle(["body", "id", "comments", "title", "id"])))
crash = dict(zip(damaged_ids, itertools.cycle(CRASHES)))
request_numbers = itertools.count(1)


def issue(server, id):
    return {
        "id": id,
        "title": f"{server}: caf\u00e9 \U0001f41b {id}",
        "body": "" if id % 2 else f"Follows\n#{id - 1}. " + f"{server} text " * 40,
        "state": "open",
        "author": None if server == "tracker" else "someone",
        "labels": [],
        "created_at": 10**20 + id,
        "comments": [{"text": f'"{server}"\\'}],
    }


class Servers(http.server.BaseHTTPRequestHandler):
    def do_GET(self):
        url = urllib.parse.urlsplit(self.path)
        server = url.path.removeprefix("/").removesuffix("/issues")
        query = dict(urllib.parse.parse_qsl(url.query))
        offset, limit = int(query["offset"]), int(query["limit"])
        fields = query["fields"].split(",")

        ordered = ids[server] if query["order"] == "asc" else ids[server][::-1]
        loaded = ordered[offset : offset + limit + 1]
        issues = [issue(server, id) for id in loaded[:limit]]
        page = {"total": len(ordered), "issues": [{f: each[f] for f in fields} for each in issues]}
        body = json.dumps(page, ensure_ascii=False).encode()

        outcome = None
        if server == "tracker":
            outcome = next((crash[id] for id in loaded if damaged_field.get(id) in fields), None)
        if next(request_numbers) % 37 == 0:
            outcome = "503"

        if outcome is None:
            self.reply(200, body)
        elif outcome == "cut":
            self.reply(200, body[:-9], missing_bytes=9)
        elif outcome == "html":
            self.reply(200, body[:-9] + b"<b>Fatal error</b>")
        elif outcome == "not_utf8":
            self.reply(200, body.replace(b'"id"', b'"x": "\xff", "id"'))
        elif outcome != "drop":
            self.reply(int(outcome), b"Sorry")

    def reply(self, status, body, missing_bytes=0):
        self.send_response(status)
        self.send_header("Content-Length", str(len(body) + missing_bytes))
        self.end_headers()
        self.wfile.write(body)

    def log_message(self, *_):
        pass


def expected_field(id, name):
    if damaged_field.get(id) not in (name, "id"):
        return "original", issue("tracker", id)[name]
    return ("mirror", issue("mirror", id)[name]) if id in ids["mirror"] else ("lost", None)


def expected_status(id):
    return "complete" if id not in damaged_field else "patched" if id in ids["mirror"] else "lost"


listener = http.server.ThreadingHTTPServer(("127.0.0.1", int(os.environ["PORT"])), Servers)
threading.Thread(target=listener.serve_forever, daemon=True).start()
base = f"http://127.0.0.1:{listener.server_port}"
arguments = [f"{base}/tracker", "archive.json", "--mirror", f"{base}/mirror", "--pause", "1ms"]
assert subprocess.run([os.environ["PROGRAM"], *arguments], timeout=300).returncode == 1

with open("archive.json", encoding="utf-8") as file:
    archive = json.load(file)

assert [entry["id"] for entry in archive["issues"]] == ids["tracker"]
for entry in archive["issues"]:
    fields = {name: (each["source"], each.get("value")) for name, each in entry["fields"].items()}
    assert fields == {name: expected_field(entry["id"], name) for name in FIELDS}, entry
    assert entry["status"] == expected_status(entry["id"]), entry

assert archive["lost_records"] == [] and archive["unread_fields"] == []
assert [(loss["id"], loss["field"]) for loss in archive["lost_fields"]] == [
    (id, name) for id in damaged_ids for name in FIELDS if expected_field(id, name)[0] == "lost"
]
assert [(broken["to"], broken["problem"]) for broken in archive["broken_references"]] == [
    (id, "only_in_mirror" if id in ids["mirror"] else "not_listed") for id in range(1, NEWEST, 1000)
]
