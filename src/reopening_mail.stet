// The mail that tells someone that a dimension has been reopened.
import error
import settings
import smtp
import server/jobs { Queue }
import ./access { Teammate }
import ./causes
import ./mail_settings { Mailer }
import ./notices { Notice, Notices }
import ./state { database, State }

const until_sent = jobs.Options { give_up: :not_ever }

// Sends each notice until the server stops. If a setting is wrong they wait for it to be mended,
// and `account_mail.send_links` logs why.
pub fn send_all() {
  mailer = mail_settings.mailer() catch _ {
    if not settings.has("SMTP") { drop_new_notices() }
    return
  }

  Notices {}.run_calls(database, :one_peer, job => send(mailer, job.value), options: until_sent)
}

// A change can't tell that mail isn't set up. Its notices would pile up, and all go on the day that
// it is. Any that an earlier run left are kept, since that run may have had a relay.
fn drop_new_notices() {
  started = Clock.now()
  Notices {}.run_calls(database, :exact, job => {
    if job.added_at < started { fail jobs.again_in(10m) }
  }, options: until_sent)
}

// If this fails, it's called again later.
fn send(mailer: Mailer, notice: Notice) {
  member = database.members().get(notice.recipient_id) else return
  recipient = access.recipient(member) else return
  address = smtp.Address.parse_international(member.name)
    else fail jobs.give_up(error.other("mail can't be sent to this account's address"))
  (subject, text) = write(database.state(), recipient, mailer.site_url, notice)
  mailer.send(address, subject, text)
}

// Returns the subject and the text.
fn write(db: State, recipient: Teammate, site_url: Href, notice: Notice) -> (Text, Text) {
  id = notice.dimension_id
  saved = recipient.linked(db, id)
  (_, entry) =
    recipient.entries(db, [(id, notice.entry_id)]).first() else panic("the history is never edited")
  name = on_one_line(saved.title())
  agreed_as = on_one_line(notice.agreed_as else name)
  var lines: List<Text> = ["{agreed_as} was agreed at {notice.agreed.in_words(saved.unit)}."]
  if name != agreed_as { lines.push("It's now called {name}.") }
  lines.push(causes.in_words(db, recipient, id, entry))
  if entry.event is :stated(statement) {
    lines.push("Their new limits are {statement.position.range.in_words(saved.unit)}.")
  }

  link: Href = "{site_url}/dimensions/{id}"
  ("Reopened: {name}", "{lines.join("\n\n")}\n\n{link}\n")
}

// A name may have a control character, and a mail with one in its subject could never be sent.
fn on_one_line(name: Str) -> Text {
  var line = ""
  for character in name.chars {
    line.push_char(if character is '\u{0}'..='\u{1f}' | '\u{7f}' { ' ' } else { character })
  }

  line
}
