// The mail that tells someone of an invitation. It holds no secret, since it's their confirmed
// address that lets them in.
import calls
import error
import json { Json }
import smtp
import time
import server/backend { Tx }
import server/jobs
import server/mail
import ./mail_settings { Mailer }
import ./state { database, DailyCount, State }

// Anyone can create an account, so without a limit the server could be used to flood a mailbox.
const most_in_a_day = 20

// `address` is the typed one, with its ASCII letters in lower case.
pub data Letter { address: Text, sender: Text, book_title: Text, is_for_partner: Bool }

pub Letter is Json { is_saved = true }

data Letters {}

Letters is jobs.Queue {
  name = "invitations"
  Value = Letter
}

// The letter is sent only if the rest of the change is saved.
pub fn post(edit db: State, edit tx: Tx, letter: Letter) {
  (sender_id, today) = (copy tx.user_id, time.date(tx.now))
  sent = if db.letters_sent.get(sender_id) is some(last) and last.day == today {
    last.count
  } else {
    0
  }

  if sent >= most_in_a_day {
    fail calls.invalid(
      "You've sent {most_in_a_day} invitations today. Please send the rest tomorrow."
    )
  }

  db.letters_sent.put(sender_id, DailyCount { day: today, count: sent + 1 })
  Letters {}.add(edit tx, sender_id, letter)
}

// Runs until the server stops. `account_mail.send_links` logs what's wrong with the settings.
pub fn send_letters() {
  (mailer, site_url) = (mail_settings.mailer(), mail_settings.site_url()) catch _ { return }
  Letters {}.run_calls(database, :one_peer, job => send(mailer, site_url, job))
}

fn send(mailer: Mailer, site_url: Href, job: jobs.Job<Letter>) {
  address = smtp.Address.parse_international(job.value.address)
    else fail jobs.give_up(error.other("bad address"))
  message = smtp.Mail {
    sender: smtp.Mailbox { name: "Just Right for Two", address: mailer.sender },
    to: [smtp.Mailbox { name: "", address }],
    subject: "You're invited to a recipe book",
    text: job.value.body(site_url),
  }

  jobs.require_sent(mail.try_send_smtp(mailer.relay, job.idempotency_key, message))
}

fn Letter.body(self, site_url: Href) -> Text {
  link: Href = "{site_url}/books"
  verb = if @is_for_partner { "help keep" } else { "read" }
  """
    {on_one_line(@sender)} invites you to {verb} the recipe book “{on_one_line(@book_title)}”.

    {link}

    Open that link, and sign in or create an account as {@address}.
    If you didn't expect this email, ignore it.
    """
}

// A stranger writes these, and mustn't be able to add what looks like a paragraph of the app's.
fn on_one_line(typed: Str) -> Text {
  var line = ""
  for c in typed.replace("\r\n", "\n").chars {
    line.push_char(if c.is_unsafe_to_print() { ' ' } else { c })
  }

  line
}
