// Where an email to someone on a crew waits, and where it goes.
import smtp
import ./mail_settings { Mailer }
import ./state { database }

// A queue files a person's mail about a fair under this name.
pub fn tray(fair_id: Str, person_id: Str) -> Text { "{fair_id}/{person_id}" }

// It's `closed` if their account is disabled or gone.
pub type Mailbox = open(smtp.Address) | closed | bad_address

pub fn of(person_id: Str) -> Mailbox {
  member = database.members().get(person_id) else return :closed
  if member.disabled { return :closed }
  address = smtp.Address.parse_international(member.name) else return :bad_address
  :open(address)
}

pub fn message(mailer: Mailer, address: smtp.Address, subject: Str, text: Str) -> smtp.Mail {
  smtp.Mail {
    sender: smtp.Mailbox { name: "The Rain Plan", address: mailer.sender },
    to: [smtp.Mailbox { name: "", address }],
    subject,
    text,
  }
}
