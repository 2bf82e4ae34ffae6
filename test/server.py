"""Starts the built server and calls it as the page would, for the scripts in this folder."""
import json, os, socket, subprocess, sys, tempfile, time, urllib.error, urllib.request, uuid

PASSWORD = "a-long-password"
slowest = {}  # The seconds and the bytes of each export's slowest call.


class Refused(Exception):
    pass


class Client:
    def __init__(self, base):
        self.base = base
        self.opener = urllib.request.build_opener(
            urllib.request.ProxyHandler({}), urllib.request.HTTPCookieProcessor())

    def call(self, export, **arguments):
        headers = {"content-type": "application/json", "origin": self.base,
                   "idempotency-key": str(uuid.uuid4())}
        request = urllib.request.Request(
            f"{self.base}/_calls/{export}",
            json.dumps(arguments, ensure_ascii=False).encode(), headers)
        start = time.monotonic()
        try:
            body = self.opener.open(request, timeout=60).read()
        except urllib.error.HTTPError as refusal:
            raise Refused(f"{export}: {refusal.code} {refusal.read().decode()}") from None
        slowest[export] = max(slowest.get(export, (0, 0)), (time.monotonic() - start, len(body)))
        return json.loads(body) if body else None

    def sign_in(self, name):
        self.call("account/sign_in", email=f"{name}@example.com", password=PASSWORD)
        return self


def wait_for(find):
    for _ in range(300):
        if found := find():
            return found
        time.sleep(0.1)
    sys.exit("gave up waiting for the server")


def is_listening(port):
    with socket.socket() as probe:
        return probe.connect_ex(("127.0.0.1", port)) == 0


def serve(scene, fill_data=lambda folder: None):
    """Plays a scene on the built server, after `fill_data` has been given its data folder."""
    port = int(os.environ["PORT"])
    with tempfile.TemporaryDirectory() as folder, open(f"{folder}/log", "w") as log:
        fill_data(f"{folder}/data")
        settings = {"DATA": f"{folder}/data", "SMTP": "log",
                    "ADMIN_EMAIL": "curator@example.com", "ADMIN_PASSWORD": PASSWORD}
        server = subprocess.Popen([sys.argv[1]], env=os.environ | settings, stdout=log, stderr=log)
        try:
            wait_for(lambda: is_listening(port))
            scene(f"http://127.0.0.1:{port}", lambda: open(log.name).read())
        finally:
            server.terminate()
            server.wait()
