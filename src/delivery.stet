// Mails a sheet through the relay that the environment names.
import markup
import settings
import smtp
import server/mail
import ./sheet { Sheet }

pub type Mailer { relay: mail.Relay, sender: smtp.Mailbox }

// Each case holds the reason. After `unconfirmed`, the operator may have the mail.
pub type Undelivered = not_sent(Text) | unconfirmed(Text)

// Someone is waiting at the terminal, so a silent relay gets less time than the usual five minutes.
const send_options = mail.Options { command_timeout: 30s, stall_timeout: 30s }

fn relay_from_settings(uses_tls: Bool) -> mail.Relay {
  // TLS is never dropped unasked, and a login that's set is never ignored.
  claim if uses_tls { mail.relay_plain never called }
  claim if succeeds {
    settings.has("SMTP_LOGIN") returned false or mail.Relay.with_login_from_env returned _
  }

  // server/mail also accepts SMTP=log, and then reports success for a mail that goes nowhere.
  _ = settings.peer("SMTP") else fail settings.invalid("SMTP", "is required")

  has_login = settings.has("SMTP_LOGIN")
  if uses_tls {
    relay = mail.relay("SMTP")
    return if has_login { relay.with_login_from_env("SMTP_LOGIN") } else { relay }
  }

  if has_login {
    fail settings.invalid("SMTP_LOGIN", "can't be used with --no-tls")
  }

  mail.relay_plain("SMTP") catch _ {
    fail settings.invalid("SMTP", "has to be on this machine for --no-tls")
  }
}

pub fn Mailer.from_settings(uses_tls: Bool) -> Mailer {
  address = settings.parsed("MAIL_FROM", text => smtp.Address.parse(text), "an email address")
    else fail settings.invalid("MAIL_FROM", "is required")

  Mailer {
    relay: relay_from_settings(uses_tls),
    sender: smtp.Mailbox { name: "Deck setup", address },
  }
}

fn describe(receipt: mail.Receipt) -> Text {
  if receipt.connect_error is some(reason) { return "{reason}" }
  if receipt.code == 0 {
    return "the exchange with the relay broke off (stage: {receipt.stage.name})"
  }

  // Here the relay refused nothing, but its greeting lacked something that the mail needs.
  if receipt.stage is :hello and receipt.code == 250 {
    if not receipt.is_server_fault { return "the relay doesn't take addresses that aren't ASCII" }
    return "the relay doesn't offer TLS, or the password login that SMTP_LOGIN needs"
  }

  if receipt.stage is :sign_in { return "the relay answered {receipt.code} to the login" }
  "the relay answered {receipt.code} {receipt.message.replace("\n", " ")}"
}

// What the mail's HTML part has to be. Only a claim calls this, and a claim can't write out an
// Html.
fn preformatted(text: Str) -> Html { "<pre>{text}</pre>" }

// Makes one attempt. A second could give the operator two sheets, so that's left to the user.
pub fn Mailer.send(self, sheet: Sheet, operator: smtp.Mailbox) {
  claim succeeds == (mail.send returned :accepted(_))
  claim (fails Undelivered.unconfirmed(_)) == (mail.send returned :outcome_unknown(_))
  claim mail.send.calls.size <= 1
  claim never uses network except [mail.send]
  claim before mail.send(_, sent, _) {
    sent.to == [operator] and sent.cc.is_empty() and sent.bcc.is_empty() and sent.text == sheet.text
  }

  // Most mail readers show the HTML part, so that has to be the same sheet.
  claim before mail.send(_, sent, _) {
    sent.html == preformatted(sheet.text) and sent.subject == sheet.title
  }

  message = smtp.Mail {
    sender: @sender,
    to: [operator],
    subject: sheet.title,
    text: sheet.text,
    html: "<pre>{sheet.text}</pre>",  // Keeps the columns lined up in any mail reader.
  }

  match mail.send(@relay, message, send_options) {
    :accepted(_) => {}
    :rejected(receipt) | :retry(receipt) => fail Undelivered.not_sent(describe(receipt))
    :outcome_unknown(receipt) => fail Undelivered.unconfirmed(describe(receipt))
    :partly_accepted(_) => panic("the mail has only one recipient")
  }
}
