# Runs the command that it's given while a small damaged tracker and an older mirror are up, at
# /tracker and /mirror on the loopback address. README.md shows how to use it.
import http.server
import json
import os
import subprocess
import sys
import threading
import urllib.parse

ISSUES = {
    "/tracker/issues": [
        {"id": 1, "title": "Crash on start", "body": "See #2, #5, #8 and #99."},
        {"id": 2, "title": "", "body": "new"},
        {"id": 3, "title": "title 3", "body": "body 3"},
        {"id": 4, "title": None},
        {"id": 6, "title": "title 6", "body": "body 6"},
        {"id": 7, "title": "title 7", "body": "body 7"},
        {"id": 8, "title": "title 8", "body": "body 8"},
    ],
    "/mirror/issues": [{"id": id, "title": "old", "body": "old"} for id in range(1, 6)],
}

# The tracker fails any page that has one of these issues and asks for that field.
DAMAGED = {2: "body", 3: "id", 6: "id", 8: "body"}


class Servers(http.server.BaseHTTPRequestHandler):
    def do_GET(self):
        url = urllib.parse.urlsplit(self.path)
        if url.path not in ISSUES:
            return self.send_error(404)

        query = dict(urllib.parse.parse_qsl(url.query))
        offset, limit = int(query["offset"]), int(query["limit"])
        fields = query["fields"].split(",")
        listed = ISSUES[url.path]
        page = (listed if query["order"] == "asc" else listed[::-1])[offset : offset + limit]
        is_damaged = any(DAMAGED.get(each["id"]) in fields for each in page)
        if is_damaged and url.path == "/tracker/issues":
            return self.send_error(500)

        issues = [{name: each[name] for name in fields if name in each} for each in page]
        body = json.dumps({"total": len(listed), "issues": issues}).encode()
        self.send_response(200)
        self.send_header("Content-Length", str(len(body)))
        self.end_headers()
        self.wfile.write(body)

    def log_message(self, *_):
        pass


port = int(os.environ.get("PORT", 8765))
listener = http.server.ThreadingHTTPServer(("127.0.0.1", port), Servers)
threading.Thread(target=listener.serve_forever, daemon=True).start()
sys.exit(subprocess.run(sys.argv[1:]).returncode)
