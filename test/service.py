"""What the scripts share. They're given the built program in PROGRAM, a free port in PORT, and an
empty database in DATABASE_URL."""
import http.client
import json
import os
import socket
import subprocess
import time
from datetime import datetime, timedelta, timezone
from decimal import Decimal

PORT = int(os.environ["PORT"])
ADMIN_TOKEN = "the-admin-token-for-scripts"
START = datetime.now(timezone.utc)


class Server:
    def __init__(self, port=PORT):
        self.port = port

    def __enter__(self):
        settings = {**os.environ, "ADMIN_TOKEN": ADMIN_TOKEN, "PORT": str(self.port)}
        self.process = subprocess.Popen([os.environ["PROGRAM"]], env=settings)
        while self.process.poll() is None:
            try:
                socket.create_connection(("127.0.0.1", self.port)).close()
                return self
            except ConnectionRefusedError:
                time.sleep(0.05)
        raise AssertionError("the server didn't start")

    def __exit__(self, *_):
        self.process.kill()
        self.process.wait()


class Client:
    def __init__(self, token, prefix="", port=PORT):
        self.token, self.prefix, self.port = token, prefix, port

    def send(self, method, path, body=None):
        """Returns the reply's status and its JSON."""
        headers = {"Content-Type": "application/json", "Authorization": f"Bearer {self.token}"}
        connection = http.client.HTTPConnection("127.0.0.1", self.port, timeout=60)
        connection.request(method, self.prefix + path, body and json.dumps(body), headers)
        response = connection.getresponse()
        text = response.read()
        connection.close()
        return response.status, json.loads(text, parse_float=Decimal) if text else None

    def __call__(self, method, path, body=None):
        status, reply = self.send(method, path, body)
        assert status < 300, (method, path, status, reply)
        return reply


def new_tour():
    """Returns a manager's client, whose paths start at a new tour."""
    admin = Client(ADMIN_TOKEN)
    account = admin("POST", "/accounts", {"name": "ann", "role": "member"})["id"]
    token = admin("POST", f"/accounts/{account}/token")["token"]
    return Client(token, "/tours/" + Client(token)("POST", "/tours", {"name": "Spring"})["id"])


def stop_on(day, **fields):
    """A stop whose doors open that many days and 6 hours after the script began, and which the band
    leaves a day after that."""
    doors = START + timedelta(days=day, hours=6)
    return {
        "venue": f"Hall {day}",
        "doors_at": doors.isoformat(),
        "leaves_at": (doors + timedelta(days=1)).isoformat(),
        **fields,
    }
