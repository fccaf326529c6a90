"""Pretend machines to try the keeper on. Usage: python3 gateway.py [PORT [SECONDS_TO_LIVE]]

Each /NAME is a machine. To play its operator, POST part of a status to /NAME/set, or
POST to /NAME/stop to press its stop.
"""
import json
import sys
import time
from collections import defaultdict
from http.server import BaseHTTPRequestHandler, HTTPServer


class Machine:
    def __init__(self):
        self.status = {
            "grant": "night-1",
            "oil_grant": None,
            "in_use": False,
            "spindle_rpm": 0,
            "oil_kpa": 0,
            "odometers_mm": {"X": 0, "Y": 0},
        }
        self.ends_at = None
        self.used_ids = set()

    def end(self, state):
        self.status["command"]["state"] = state
        if not self.status["in_use"]:
            self.status["spindle_rpm"] = 0
        self.ends_at = None

    def permits(self, grant, motion):
        if self.status["in_use"]:
            return motion["type"] == "pulse" and grant == self.status["oil_grant"]
        return grant == self.status["grant"]

    def start(self, id, grant, motion):
        if self.ends_at or not self.permits(grant, motion) or id in self.used_ids:
            return 409
        self.used_ids.add(id)
        self.ends_at = time.monotonic() + motion["seconds"]
        self.status["command"] = {"id": id, "grant": grant, "state": "running"}
        if motion["type"] == "stage":
            self.status["spindle_rpm"] = motion["rpm"]
        else:
            self.status["command"]["peak_kpa"] = 1500
        return 200

    def handle(self, action, body):
        if self.ends_at and time.monotonic() >= self.ends_at:
            self.end("completed")
        if action == "start":
            return self.start(**body)
        if action == "cancel":
            self.used_ids.add(body["id"])
            if self.ends_at and self.status["command"]["id"] == body["id"]:
                self.end("canceled")
        elif action == "set":
            # A real machine stops by itself when its grant ends. This one waits for the keeper.
            self.status.update(body)
        elif action == "stop" and self.ends_at:
            self.end("stopped")
        elif action == "stop":
            self.status.update(grant=None, oil_grant=None)
        elif action != "status":
            return 404
        return 200


machines = defaultdict(Machine)


class Handler(BaseHTTPRequestHandler):
    def do_POST(self):
        name, _, action = self.path.rpartition("/")
        body = self.rfile.read(int(self.headers.get("content-length", 0)))
        self.send_response(machines[name].handle(action, json.loads(body or "{}")))
        reply = json.dumps(machines[name].status).encode() + b"\n"
        self.send_header("content-type", "application/json")
        self.send_header("content-length", len(reply))
        self.end_headers()
        self.wfile.write(reply)

    do_GET = do_POST

    def log_message(self, *_):
        pass


class Server(HTTPServer):
    timeout = 1
    request_queue_size = 1024


def serve(port=8701, seconds_to_live=600):
    server = Server(("127.0.0.1", port), Handler)
    deadline = time.monotonic() + seconds_to_live
    while time.monotonic() < deadline:
        server.handle_request()


serve(*map(int, sys.argv[1:]))
