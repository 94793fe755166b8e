// Sends mail about the contest.
import smtp
import server/jobs
import server/mail
import server/members { Member }
import ./mail_settings

// Call this in a job, which is tried again if it fails.
pub fn send(member: Member, subject: Str, text: Str) {
  address = smtp.Address.parse_international(member.name) else return
  mailer = mail_settings.mailer()
  message = smtp.Mail {
    sender: smtp.Mailbox { name: "Three Weighings", address: mailer.sender },
    to: [smtp.Mailbox { name: "", address }],
    subject,
    text,
  }

  with mail.Transport = mailer.relay { jobs.require_sent(mail.try_send("", message)) }
}
