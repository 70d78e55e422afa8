#!/usr/bin/env python3
# Has one save reopen every part of many stack-ups on the built server, with a real relay that
# refuses one address. Then it reopens one with no mail settings. The argument is how many stack-ups.
import collections, email, email.policy, http.client, itertools, json, os, re, socketserver
import subprocess, sys, threading, time, uuid

COUNT = int(sys.argv[1]) if len(sys.argv) > 1 else 100
PORT = int(os.environ["PORT"])
PASSWORD = "a-long-password"
mails, refused = [], []


class Relay(socketserver.StreamRequestHandler):
    def handle(self):
        self.wfile.write(b"220 Ready\r\n")
        for line in self.rfile:
            if line.startswith(b"QUIT"):
                return  # The server doesn't wait for a reply to this.
            if line.startswith(b"DATA"):
                self.wfile.write(b"354 Go on\r\n")
                mails.append(b"".join(itertools.takewhile(lambda it: it != b".\r\n", self.rfile)))
            is_refused = line.startswith(b"RCPT") and any(it in line for it in refused)
            self.wfile.write(b"550 5.1.1 No such user\r\n" if is_refused else b"250 OK\r\n")


def take_mails(count):
    deadline = time.time() + 120
    while len(mails) < count:
        assert time.time() < deadline, f"Only {len(mails)} of {count} mails came."
        time.sleep(0.05)
    time.sleep(0.5)
    taken = [email.message_from_bytes(it, policy=email.policy.default) for it in mails]
    mails.clear()
    return taken


class Client:
    def __init__(self):
        self.connection, self.cookie = http.client.HTTPConnection("127.0.0.1", PORT), ""

    def call(self, export, **arguments):
        headers = {
            "content-type": "application/json",
            "cookie": self.cookie,
            "idempotency-key": str(uuid.uuid4()),
        }
        self.connection.request("POST", f"/_calls/{export}", json.dumps(arguments), headers)
        reply = self.connection.getresponse()
        text = reply.read()
        assert reply.status < 300, f"{export}: {reply.status} {text[:300]}"
        self.cookie = reply.getheader("set-cookie", self.cookie).split(";")[0]
        return json.loads(text) if text else None

    def state(self, id, highest):
        position = {"range": {"low": 0, "high": highest}, "reason": "It has to fit."}
        self.call("limits/set", id=id, wording=0, change={"was": None, "now": position})

    def agree(self, id):
        seen = self.call("dimensions/one", id=id).get("agreement")
        self.call("agreement/narrow", id=id, wording=0, seen=seen, range={"low": 0, "high": 9})

    def reopen(self, id):
        seen = self.call("dimensions/one", id=id)["agreement"]
        self.call("agreement/reopen", id=id, seen=seen, reason="New loads")


def signed_in(name):
    for _ in range(300):
        try:
            client = Client()
            client.call("account/sign_in", email=f"{name}@example.com", password=PASSWORD)
            return client
        except ConnectionError:
            time.sleep(0.1)
    raise SystemExit("The server didn't start.")


def invited(lead, name, role):
    id = lead.call("people/invite", name=name, email=f"{name}@example.com", role=role)
    code = re.search(r"#(\S+)", take_mails(1)[0].get_content())[1]
    Client().call("reset/set_password", code=code, password=PASSWORD)
    return signed_in(name), id


def with_server(settings, scene):
    admin = {"ADMIN_EMAIL": "lead@example.com", "ADMIN_PASSWORD": PASSWORD}
    environment = os.environ | admin | settings
    server = subprocess.Popen([os.environ["PROGRAM"]], env=environment, stderr=subprocess.DEVNULL)
    try:
        return scene(signed_in("lead"))
    finally:
        server.terminate()
        server.wait()


def details(name):
    return {"name": name, "description": "", "asked": ["stowage"]}


# Returns the id of a dimension that's in no stack-up, and is still agreed.
def reopen_every_part(lead):
    (tom, tom_id), (tia, _) = invited(lead, "tom", "stowage"), invited(lead, "tia", "stowage")
    invited(lead, "lee", "lead")
    invited(lead, "gone", "lead")
    names = ["Axle"] + [f"Part {i}" for i in range(6 * COUNT)]
    ids = [lead.call("dimensions/add", details=details(name), unit="mm") for name in names]
    wholes = []
    for i in range(COUNT):
        parts = [{"id": id, "factor": 1} for id in ids[1 + 6 * i :][:6]]
        whole = lead.call("dimensions/add_stack_up", details=details(f"Sum {i}"), unit="mm", parts=parts)
        tom.state(whole, 10)
        tia.state(whole, 100)
        wholes.append(whole)

    lead.call("people/set_role", id=tom_id, role="observer")
    for id in wholes:
        tia.call("handover/replace", id=id, leaver_id=tom_id, seen={"low": 0, "high": 10})
    for id in ids:
        tia.state(id, 10)
        lead.agree(id)

    refused.append(b"gone@")
    began = time.time()
    lead.call("people/set_role", id=tom_id, role="stowage")
    print(f"Reopening {6 * COUNT} parts took {time.time() - began:.3f} s.")
    got = collections.Counter((str(it["to"]), str(it["subject"])) for it in take_mails(12 * COUNT))
    assert got == {
        (f"{who}@example.com", f"Reopened: {name}"): 1 for who in ["lee", "tia"] for name in names[1:]
    }
    return ids[0]


def reopen_without_mail(lead):
    lead.reopen(axle)
    assert lead.call("dimensions/one", id=axle)["status"] == "reopened"
    time.sleep(3)


def reopen_again(lead):
    lead.agree(axle)
    lead.reopen(axle)
    assert sorted(it["to"] for it in take_mails(2)) == ["lee@example.com", "tia@example.com"]


socketserver.ThreadingTCPServer.daemon_threads = True
socketserver.ThreadingTCPServer.request_queue_size = 64
relay = socketserver.ThreadingTCPServer(("127.0.0.1", 0), Relay)
threading.Thread(target=relay.serve_forever, daemon=True).start()
mail_settings = {
    "SMTP": f"127.0.0.1:{relay.server_address[1]}",
    "MAIL_FROM": "app@example.com",
    "SITE_URL": "https://app.example",
}

axle = with_server(mail_settings, reopen_every_part)
with_server({}, reopen_without_mail)
with_server(mail_settings, reopen_again)
