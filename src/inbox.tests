// Reads the mail that a scene has sent about reopenings.
import calls { Edit }
import server/scenarios { Checkpoint, OutgoingCall, wait }
import ./account
import ./gear { Gear, agreed_gear }
import ./people { invited }

pub fn mails(since: Checkpoint) -> List<OutgoingCall> {
  wait(5s)
  since.outgoing_calls("MAIL")
}

// Who got a mail, by the start of their address, as in "bea lead sam".
pub fn recipients(all: [OutgoingCall]) -> Text {
  all.map(it => Text(it.header("to").replace("<", "").cut('@').0)).sorted().join(" ")
}

// Checks that each mail with this subject has these lines and a link, and returns who got one.
pub fn told(since: Checkpoint, name: Str, id: Str, lines: [Str]) -> Text {
  found = mails(since).filter(it => it.header("subject") == "Reopened: {name}")
  for one in found {
    expect one.body.lines().filter(it => not it.is_blank()).join("\n")
      == "{lines.join("\n")}\nhttps://app.example/dimensions/{id}"
  }

  recipients(found)
}

// The first lead is called Ingrid, though her address is still lead@. Lee is a lead too, and Olga
// is an observer.
pub fn mailed_gear() -> Gear {
  gear = agreed_gear()
  _ = gear.team.lead.send(Server.account.rename(Edit.of("Lead engineer", "Ingrid")))
  _ = (invited("Lee", :lead), invited("Olga", :observer))
  gear
}

// What the team is told when Tom then lowers his limits on the leg.
pub const by_toms_limits: [Str] = [
  "Leg length was agreed at 2500 to 2600 mm.",
  "Reopened by new limits from Tom",
  "Their new limits are 2400 to 2599.999 mm.",
]
