"""An in-memory stand-in for the service, for the scripts and for trying the command by hand.

    python3 test/steps_service.py PORT
"""
import http.server
import itertools
import json
import sys
import urllib.parse

PAGE_SIZE = 5000


class Handler(http.server.BaseHTTPRequestHandler):
    protocol_version = "HTTP/1.1"
    disable_nagle_algorithm = True

    def do_GET(self):
        query = urllib.parse.parse_qs(urllib.parse.urlsplit(self.path).query)
        after = int(query.get("cursor", ["0"])[0])
        rest = [entry for entry in list(self.server.entries.values()) if int(entry["id"]) > after]
        cursor = rest[PAGE_SIZE - 1]["id"] if len(rest) > PAGE_SIZE else None
        self.reply(200, {"entries": rest[:PAGE_SIZE], "next_cursor": cursor})

    def do_POST(self):
        entry = json.loads(self.rfile.read(int(self.headers["Content-Length"])))
        self.server.before_add()
        self.reply(201, self.server.store(entry))

    def do_DELETE(self):
        found = self.server.entries.pop(self.path.rsplit("/", 1)[1], None)
        self.reply(200 if found else 404, {})

    def reply(self, status, value):
        body = json.dumps(value).encode()
        try:
            self.send_response(status)
            self.send_header("Content-Length", str(len(body)))
            self.end_headers()
            self.wfile.write(body)
        except ConnectionError:  # The caller was killed.
            self.close_connection = True

    def log_message(self, *_):
        pass


class Service(http.server.ThreadingHTTPServer):
    """Holds one customer's entries, and takes any token."""

    def __init__(self, port):
        super().__init__(("127.0.0.1", port), Handler)
        self.entries = {}
        self.ids = itertools.count(1)
        self.before_add = lambda: None

    def store(self, entry):
        entry["id"] = str(next(self.ids))
        self.entries[entry["id"]] = entry
        return entry


if __name__ == "__main__":
    Service(int(sys.argv[1])).serve_forever()
