// Reading the emails that a scene's people have had.
import server/scenarios { Checkpoint, OutgoingCall, becomes_true }
import ./scene { march, run_until }

// The oldest comes first. With `subject`, it has only those with that subject.
pub fn emails_to(name: Str, since: Checkpoint, subject: Str? = none) -> List<OutgoingCall> {
  since.outgoing_calls("MAIL {name}@example.com")
    .filter(mail => subject is not some(wanted) or mail.header("Subject") == wanted)
}

fn lines_of(mail: OutgoingCall) -> List<Text> { mail.body.lines().map(line => Text(line)) }

// Its lines. This waits for up to two minutes if they've had none.
pub fn last_email_to(name: Str, since: Checkpoint) -> List<Text> {
  expect becomes_true(2m, () => not emails_to(name, since).is_empty())
  lines_of(emails_to(name, since).last() else panic("they've had one"))
}

// The lines of each "Your list has changed".
pub fn changes_mailed_to(name: Str, since: Checkpoint) -> List<List<Text>> {
  emails_to(name, since, subject: "Your list has changed").map(lines_of)
}

// Each "Cancel soon", as in "Wed 10:00 Ann: Marquee, Van". Its time is rounded down to five
// minutes.
pub fn reminders_since(since: Checkpoint) -> List<Text> {
  var found = List<(Int, Text)>()
  for name in ["Ann", "Bo", "Cy"] {
    for mail in emails_to(name, since, subject: "Cancel soon") {
      minutes = (since.at + (mail.at - since.since) - march(1, 0).ms()) / 300_000 * 5
      day = ["Mon", "Tue", "Wed", "Thu", "Fri", "Sat", "Sun"][minutes / 1440]
      time = "{(minutes / 60 % 24).zero_pad(2)}:{(minutes % 60).zero_pad(2)}"
      titles = mail.body.lines().filter_map(line => Text((try line.strip_prefix("- ")).cut(',').0))
      found.push((minutes, "{day} {time} {name}: {titles.join(", ")}"))
    }
  }

  found.sorted().map(((_, summary)) => summary)
}

pub fn reminders_all_week(since: Checkpoint) -> List<Text> {
  run_until(march(7, 12))
  reminders_since(since)
}
