// What arrangements cost.
import ../share/values { Amount, When }
import ../share/weather { Need }

// All that a cost depends on.
pub data Terms { need: Need, cost: Amount, free_until: When }

pub fn Terms.is_free_at(self, at: Moment) -> Bool { at <= @free_until }
