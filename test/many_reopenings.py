#!/usr/bin/env python3
# Has one save reopen every part of many stack-ups on the built server, with a real relay that
# refuses one address. Then it reopens one with no mail settings. The argument is how many stack-ups.
import collections, email, email.policy, itertools, re, socketserver, sys, threading, time
from harness import PASSWORD, Client, running_server, signed_in

COUNT = int(sys.argv[1]) if len(sys.argv) > 1 else 100
mails, refused = [], []


class Relay(socketserver.StreamRequestHandler):
    def handle(self):
        self.wfile.write(b"220 Ready\r\n")
        for line in self.rfile:
            if line.startswith(b"QUIT"):
                return  # The server doesn't wait for a reply to this.
            if line.startswith(b"DATA"):
                self.wfile.write(b"354 Go on\r\n")
                mails.append(b"".join(itertools.takewhile(lambda it: it != b".\r\n", self.rfile)))
            is_refused = line.startswith(b"RCPT") and any(it in line for it in refused)
            self.wfile.write(b"550 5.1.1 No such user\r\n" if is_refused else b"250 OK\r\n")


def take_mails(count):
    deadline = time.time() + 120
    while len(mails) < count:
        assert time.time() < deadline, f"Only {len(mails)} of {count} mails came."
        time.sleep(0.05)
    time.sleep(0.5)
    taken = [email.message_from_bytes(it, policy=email.policy.default) for it in mails]
    mails.clear()
    return taken


def state(specialist, id, highest):
    position = {"range": {"low": 0, "high": highest}, "reason": "It has to fit."}
    specialist.call("limits/set", id=id, wording=0, change={"was": None, "now": position})


def agree(lead, id):
    seen = lead.call("dimensions/one", id=id).get("agreement")
    lead.call("agreement/narrow", id=id, wording=0, seen=seen, range={"low": 0, "high": 9})


def reopen(lead, id):
    seen = lead.call("dimensions/one", id=id)["agreement"]
    lead.call("agreement/reopen", id=id, seen=seen, reason="New loads")


def invited(lead, name, role):
    id = lead.call("people/invite", name=name, email=f"{name}@example.com", role=role)
    code = re.search(r"#(\S+)", take_mails(1)[0].get_content())[1]
    Client().call("reset/set_password", code=code, password=PASSWORD)
    return signed_in(name), id


def details(name):
    return {"name": name, "description": "", "asked": ["stowage"]}


# Returns the id of a dimension that's in no stack-up, and is still agreed.
def reopen_every_part(lead):
    (tom, tom_id), (tia, _) = invited(lead, "tom", "stowage"), invited(lead, "tia", "stowage")
    invited(lead, "lee", "lead")
    invited(lead, "gone", "lead")
    names = ["Axle"] + [f"Part {i}" for i in range(6 * COUNT)]
    ids = [lead.call("dimensions/add", details=details(name), unit="mm") for name in names]
    wholes = []
    for i in range(COUNT):
        parts = [{"id": id, "factor": 1} for id in ids[1 + 6 * i :][:6]]
        whole = lead.call("dimensions/add_stack_up", details=details(f"Sum {i}"), unit="mm", parts=parts)
        state(tom, whole, 10)
        state(tia, whole, 100)
        wholes.append(whole)

    lead.call("people/set_role", id=tom_id, role="observer")
    for id in wholes:
        tia.call("handover/replace", id=id, leaver_id=tom_id, seen={"low": 0, "high": 10})
    for id in ids:
        state(tia, id, 10)
        agree(lead, id)

    refused.append(b"gone@")
    began = time.time()
    lead.call("people/set_role", id=tom_id, role="stowage")
    print(f"Reopening {6 * COUNT} parts took {time.time() - began:.3f} s.")
    got = collections.Counter((str(it["to"]), str(it["subject"])) for it in take_mails(12 * COUNT))
    assert got == {
        (f"{who}@example.com", f"Reopened: {name}"): 1 for who in ["lee", "tia"] for name in names[1:]
    }
    return ids[0]


def reopen_without_mail(lead, axle):
    reopen(lead, axle)
    assert lead.call("dimensions/one", id=axle)["status"] == "reopened"
    time.sleep(3)


def reopen_again(lead, axle):
    agree(lead, axle)
    reopen(lead, axle)
    assert sorted(it["to"] for it in take_mails(2)) == ["lee@example.com", "tia@example.com"]


socketserver.ThreadingTCPServer.daemon_threads = True
socketserver.ThreadingTCPServer.request_queue_size = 64
relay = socketserver.ThreadingTCPServer(("127.0.0.1", 0), Relay)
threading.Thread(target=relay.serve_forever, daemon=True).start()
mail_settings = {
    "SMTP": f"127.0.0.1:{relay.server_address[1]}",
    "MAIL_FROM": "app@example.com",
    "SITE_URL": "https://app.example",
}

with running_server(**mail_settings) as lead:
    axle = reopen_every_part(lead)
with running_server() as lead:
    reopen_without_mail(lead, axle)
with running_server(**mail_settings) as lead:
    reopen_again(lead, axle)
