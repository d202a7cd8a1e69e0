// Sends the mail that updates.stet has queued, in the words of letters.stet.
import error
import smtp
import server/jobs { Queue }
import server/mail
import ./letters
import ./mail_settings
import ./state { database }
import ./updates { Update, Updates }

// Sends the mail until the server stops.
pub fn send_all() {
  Updates {}.run_calls(database, :one_peer, job => send(job.value))
}

fn send(update: Update) {
  // Without settings for mail, people have only the page. account_mail.stet logs that.
  (mailer, site_url) = (mail_settings.mailer(), mail_settings.site_url()) catch _ { return }
  member = database.members().get(update.recipient_id) else return
  if member.disabled { return }

  db = database.state()
  letter = letters.letter_for(db, update, db.clock(Clock.now()), site_url) else return
  address =
    smtp.Address.parse_international(member.name) else fail jobs.give_up(error.other("bad address"))
  message = smtp.Mail {
    sender: smtp.Mailbox { name: "", address: mailer.sender },
    to: [smtp.Mailbox { name: "", address }],
    subject: letter.subject,
    text: letter.text,
  }

  jobs.require_sent(mail.try_send_smtp(mailer.relay, "", message))
}
