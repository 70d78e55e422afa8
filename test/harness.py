# Starts the built server for the scripts here, and calls it as the page would.
import contextlib, http.client, json, os, subprocess, time, uuid

PASSWORD = "a-long-password"


class Client:
    def __init__(self, cookie=""):
        self.connection = http.client.HTTPConnection("127.0.0.1", int(os.environ["PORT"]))
        self.cookie = cookie

    def call(self, export, **arguments):
        headers = {
            "content-type": "application/json",
            "cookie": self.cookie,
            "idempotency-key": str(uuid.uuid4()),
        }
        body = json.dumps(arguments, ensure_ascii=False).encode()
        self.connection.request("POST", f"/_calls/{export}", body, headers)
        reply = self.connection.getresponse()
        text = reply.read()
        assert reply.status < 300, f"{export}: {reply.status} {text[:300]}"
        self.cookie = reply.getheader("set-cookie", self.cookie).split(";")[0]
        return json.loads(text) if text else None


# This waits for a server that's still starting.
def signed_in(name):
    for _ in range(300):
        try:
            client = Client()
            client.call("account/sign_in", email=f"{name}@example.com", password=PASSWORD)
            return client
        except ConnectionError:
            time.sleep(0.1)
    raise SystemExit("The server didn't start.")


# Gives the first lead's client, and stops the server when the block ends.
@contextlib.contextmanager
def running_server(**settings):
    admin = {"ADMIN_EMAIL": "lead@example.com", "ADMIN_PASSWORD": PASSWORD}
    environment = os.environ | admin | settings
    server = subprocess.Popen([os.environ["PROGRAM"]], env=environment, stderr=subprocess.DEVNULL)
    try:
        yield signed_in("lead")
    finally:
        server.terminate()
        server.wait()
