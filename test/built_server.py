"""Starts the built server and calls it, for the scripts beside this."""
import contextlib
import http.client
import json
import os
import subprocess
import time

LOGIN = {"email": "admin@example.com", "password": "a-long-password"}


class Client:
    def __init__(self, cookie=""):
        self.cookie = cookie
        self.connection = http.client.HTTPConnection("127.0.0.1", int(os.environ["PORT"]), 60)

    def post(self, name, **arguments):
        headers = {"content-type": "application/json", "cookie": self.cookie}
        self.connection.request("POST", f"/_calls/{name}", json.dumps(arguments), headers)
        reply = self.connection.getresponse()
        return reply, json.loads(reply.read())

    def call(self, name, **arguments):
        reply, result = self.post(name, **arguments)
        assert reply.status == 200, (name, result)
        return result


def sign_in():
    """Waits for the server to start, and returns the admin's cookie."""
    for _ in range(300):
        try:
            reply, _ = Client().post("account/sign_in", **LOGIN)
            return "; ".join(line.split(";")[0] for line in reply.headers.get_all("set-cookie"))
        except ConnectionRefusedError:
            time.sleep(0.1)
    raise TimeoutError("the server didn't start")


@contextlib.contextmanager
def running_in(folder):
    settings = {"ADMIN_EMAIL": LOGIN["email"], "ADMIN_PASSWORD": LOGIN["password"]}
    server = subprocess.Popen(
        [os.environ["PROGRAM"]], cwd=folder, env=os.environ | settings, stderr=subprocess.DEVNULL
    )
    try:
        yield
    finally:
        server.terminate()
        server.wait()
