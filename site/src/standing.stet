// Where an arrangement stands, which goes by both its tick and the call.
import ../../src/arrangements { Listed }
import ../../src/fairs { Fair }

pub table Standing | label: Str   | tone: Literal {
  on_hold          | "On hold"    | ""
  to_confirm       | "To confirm" | "warning"
  confirmed        | "Confirmed"  | "success"
  to_cancel        | "To cancel"  | "warning"
  canceled         | "Canceled"   | ""
}

pub fn standing_of(fair: Fair, listed: Listed) -> Standing {
  match listed.item.status {
    :canceled => :canceled
    _ if listed.has_lost => :to_cancel
    :confirmed => :confirmed
    :held if fair.call is none and listed.item.details.terms.need != :both => :on_hold
    :held => :to_confirm
  }
}

pub view StandingLabel(standing: Standing) {
  <span class="status {standing.tone}">{standing.label}</span>
}
