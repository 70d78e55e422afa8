#!/usr/bin/env python3
# Posts 22,000 of the longest comments to the built server, and reads that history back.
import http.client, json, os, subprocess, time, uuid
from concurrent.futures import ThreadPoolExecutor

COUNT = 22_000
PORT = int(os.environ["PORT"])


class Client:
    def __init__(self, cookie=""):
        self.connection, self.cookie = http.client.HTTPConnection("127.0.0.1", PORT), cookie

    def call(self, export, **arguments):
        headers = {
            "content-type": "application/json",
            "cookie": self.cookie,
            "idempotency-key": str(uuid.uuid4()),
        }
        body = json.dumps(arguments, ensure_ascii=False).encode()
        self.connection.request("POST", f"/_calls/{export}", body, headers)
        reply = self.connection.getresponse()
        text = reply.read()
        assert reply.status < 300, f"{export}: {reply.status} {text[:300]}"
        self.cookie = reply.getheader("set-cookie", self.cookie).split(";")[0]
        return json.loads(text) if text else None


def signed_in():
    for _ in range(300):
        try:
            lead = Client()
            lead.call("account/sign_in", email="lead@example.com", password="a-long-password")
            return lead
        except ConnectionError:
            time.sleep(0.1)
    raise SystemExit("The server didn't start.")


def post_comments(cookie, id, count):
    client = Client(cookie)
    for _ in range(count):
        client.call("history/comment", id=id, text="🛞" * 2_000)


settings = {"ADMIN_EMAIL": "lead@example.com", "ADMIN_PASSWORD": "a-long-password"}
server = subprocess.Popen([os.environ["PROGRAM"]], env=os.environ | settings, stderr=subprocess.DEVNULL)
try:
    lead = signed_in()
    details = {"name": "Axle diameter", "description": "", "asked": ["brakes"]}
    id = lead.call("dimensions/add", details=details, unit="mm")
    with ThreadPoolExecutor(8) as pool:
        list(pool.map(lambda _: post_comments(lead.cookie, id, COUNT // 8), range(8)))

    reader = Client(lead.cookie)
    assert reader.call("history/milestones", id=id) == {"steps": []}
    page, ids = reader.call("history/of", id=id), []
    assert len(page) == 100
    while page:
        ids += [entry["id"] for entry in reversed(page)]
        assert page[0]["number"] == COUNT + 2 - len(ids)
        page = reader.call("history/of", id=id, before=page[0]["id"])

    assert len(ids) == COUNT + 1 and ids == sorted(set(ids), reverse=True)
finally:
    server.terminate()
    server.wait()
