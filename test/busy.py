#!/usr/bin/env python3
"""Runs the built program over a real socket, against a service that turns calls away."""
import json
import os
import pathlib
import subprocess
import threading
import time

from steps_service import Handler, Service

listed_at = []
written_at = []


class BusyHandler(Handler):
    def do_GET(self):
        """The first listing is asked to wait, in a reply whose body breaks off."""
        listed_at.append(time.monotonic())
        if len(listed_at) > 1:
            return super().do_GET()
        self.send_response(429)
        self.send_header("Retry-After", "2")
        self.send_header("Content-Length", "100")
        self.end_headers()
        self.close_connection = True

    def do_POST(self):
        """Takes 20 writes in any two seconds."""
        now = time.monotonic()
        if sum(now - at < 2 for at in written_at) < 20:
            written_at.append(now)
            return super().do_POST()
        self.rfile.read(int(self.headers["Content-Length"]))
        self.reply(429, {})


service = Service(int(os.environ["PORT"]))
service.RequestHandlerClass = BusyHandler
threading.Thread(target=service.serve_forever, daemon=True).start()

os.makedirs("ann/records")
profile = {"id": "ann", "time_zone": "UTC", "devices": [{"name": "phone"}]}
pathlib.Path("ann/customer.json").write_text(json.dumps(profile))
starts = [f"2027-01-05T{hour:02}:{tens}" for hour in range(12) for tens in range(6)]
rows = "".join(f"phone,{start}0:00Z,{start}5:00Z,100\n" for start in starts)
pathlib.Path("ann/records/phone.csv").write_text("device,start,end,steps\n" + rows)

env = {**os.environ, "STEPS_URL": os.environ["URL"], "STEPS_TOKEN": "placeholder-token"}
run = subprocess.run([os.environ["PROGRAM"], "ann"], env=env, capture_output=True, text=True)
assert (run.returncode, run.stdout) == (0, "2027-01-05    7200  phone 7200\n"), run.stderr
assert len(service.entries) == 72
assert len(listed_at) == 2 and listed_at[1] - listed_at[0] >= 2, listed_at
