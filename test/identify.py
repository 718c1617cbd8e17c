#!/usr/bin/env python3
# Gives nearly as many pairs as fit in one argument, for a tracker of 500,000 issues on real sockets.
# The first LOST records are one gap, and the other pairs are for records that give their ids.
import http.server
import json
import os
import subprocess
import threading
import urllib.parse

IDS = range(2, 1_000_001, 2)
PAIRS = 11_500
LOST = int(os.environ.get("LOST", 200))


class Servers(http.server.BaseHTTPRequestHandler):
    def do_GET(self):
        url = urllib.parse.urlsplit(self.path)
        server = url.path.removeprefix("/").removesuffix("/issues")
        query = dict(urllib.parse.parse_qsl(url.query))
        offset, limit = int(query["offset"]), int(query["limit"])

        listed = IDS if server == "tracker" else IDS[:PAIRS]
        ids = (listed if query["order"] == "asc" else listed[::-1])[offset : offset + limit]
        names = query["fields"].split(",")[1:]
        issues = [{"id": id} | {name: f"{server} {id}" for name in names} for id in ids]
        body = json.dumps({"total": len(listed), "issues": issues}).encode()
        crashes = server == "tracker" and any(id < IDS[LOST] for id in ids)
        self.send_response(500 if crashes else 200)
        self.send_header("Content-Length", str(len(body)))
        self.end_headers()
        self.wfile.write(body)

    def log_message(self, *_):
        pass


listener = http.server.ThreadingHTTPServer(("127.0.0.1", int(os.environ["PORT"])), Servers)
threading.Thread(target=listener.serve_forever, daemon=True).start()
base = f"http://127.0.0.1:{listener.server_port}"

pairs = [f"{position}={IDS[position]}" for position in range(PAIRS)]
arguments = [f"{base}/tracker", "archive.json", "--mirror", f"{base}/mirror", "--fields", "title"]
arguments += ["--page-size", "1000", "--rounds", "1", "--pause", "1us"]
arguments += ["--identify", ",".join(reversed(pairs))]
run = subprocess.run(
    [os.environ["PROGRAM"], *arguments], stderr=subprocess.PIPE, text=True, timeout=300
)
assert run.returncode == 0, run.stderr[-1000:]

unused = [line.split(": ")[1] for line in run.stderr.splitlines() if line.startswith("unused pair")]
assert unused == pairs[LOST:][::-1]

with open("archive.json", encoding="utf-8") as file:
    archive = json.load(file)

assert archive["lost_records"] == []
assert archive["identified"] == [{"position": at, "id": IDS[at]} for at in range(LOST)]
assert [entry["id"] for entry in archive["issues"]] == list(IDS)
for position, entry in enumerate(archive["issues"]):
    source, server = ("mirror", "mirror") if position < LOST else ("original", "tracker")
    assert entry["is_id_inferred"] == (position < LOST), entry
    assert entry["fields"] == {"title": {"source": source, "value": f"{server} {entry['id']}"}}
