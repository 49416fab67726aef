// The fair that most scenes start from. A scene begins on Monday, March 1, 2027, just after 09:00
// UTC, and the fair opens that Saturday.
import time
import server/scenarios { TestClient }
import ../share/values { When }
import ./account { joined }
import ./crew
import ./fairs

// Ann is the organizer, Bo looks after the food, and Cy the stage.
pub data Scene { id: Text, ann: TestClient, bo: TestClient, cy: TestClient }

pub fn march(day: Int, hour: Int) -> When {
  time.parse("2027-03-{day.zero_pad(2)}T{hour.zero_pad(2)}:00:00Z") else panic("no such time")
}

pub fn empty_fair() -> Scene {
  (ann, bo, cy) = (joined("Ann"), joined("Bo"), joined("Cy"))
  id = ann.send(Server.fairs.start(fairs.Details { name: "Spring Fair", opens: march(6, 10) }))
  bo.send(Server.crew.join(id, link_code(ann, id), "Food"))
  cy.send(Server.crew.join(id, link_code(ann, id), "Stage"))
  Scene { id, ann, bo, cy }
}

pub fn link_code(organizer: TestClient, fair_id: Str) -> Text {
  organizer.send(Server.crew.list(fair_id)).join_code else panic("the organizer gets the code")
}
