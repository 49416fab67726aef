// How far someone has got with their list.
import ../../src/lists { Checklist }

pub fn total(list: Checklist) -> Int { list.to_confirm.size + list.to_cancel.size }

fn left_to_confirm(list: Checklist) -> Int {
  list.to_confirm.count(row => row.item.status != :confirmed)
}

fn left_to_cancel(list: Checklist) -> Int {
  list.to_cancel.count(row => row.item.status != :canceled)
}

pub fn left(list: Checklist) -> Int { left_to_confirm(list) + left_to_cancel(list) }

pub fn summary(list: Checklist) -> Text {
  match (left_to_cancel(list), left_to_confirm(list)) {
    (0, 0) if not list.on_hold.is_empty() => "Nothing to do until the call"
    (0, 0) => if total(list) == 0 { "Nothing to do" } else { "All done" }
    (0, confirming) => "{confirming} to confirm"
    (canceling, 0) => "{canceling} to cancel"
    (canceling, confirming) => "{canceling} to cancel, {confirming} to confirm"
  }
}
