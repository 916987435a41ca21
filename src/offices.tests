// The offices that scenes start from. In all of them, Cy and Di are coordinators, Ann, Bo, Eve and
// Gus are volunteers, and Maya and Noor are new hires.
import server/scenarios { TestClient, wait }
import ./account { signed_in }
import ./scenes { Actor, add_hire, buddy, coordinator, edit_plan, new_hire, pair, take_off }

pub data Unpaired { cy: TestClient, ann: Actor, maya: Actor, noor: Actor }

// Maya starts on March 8. Noor comes in on Mondays, Wednesdays and Fridays from March 15 to
// April 5. Ann is in on Mondays and Thursdays, and Bo on Mondays and Tuesdays. Nobody has been
// asked.
pub fn unpaired() -> Unpaired {
  cy = coordinator("cy").client
  admin = signed_in("admin")
  (ann, _) = (buddy(admin, "Ann", [:monday, :thursday]), buddy(admin, "Bo", [:monday, :tuesday]))
  (maya, noor) = (new_hire(cy, "Maya", 8), new_hire(cy, "Noor", 15))
  edit_plan(cy, noor.id, plan => { plan.weekdays = [:monday, :wednesday, :friday] })
  wait(1m)  // for the mail about that
  Unpaired { cy, ann, maya, noor }
}

pub data Staffed { admin: TestClient, cy: Actor, di: Actor, ann: Actor, bo: Actor, maya: Actor }

// Cy and Di are coordinators. Cy asked Ann to take Maya from March 8, and Ann accepted. She's in on
// Mondays and Tuesdays, and Bo on Thursdays.
pub fn staffed_office() -> Staffed {
  admin = signed_in("admin")
  (cy, di) = (coordinator("cy"), coordinator("di"))
  (ann, bo) = (buddy(admin, "Ann", [:monday, :tuesday]), buddy(admin, "Bo", [:thursday]))
  maya = new_hire(cy.client, "Maya", 8)
  pair(cy.client, maya.id, ann)
  wait(1m)  // for the mail about that
  Staffed { admin, cy, di, ann, bo, maya }
}

// Ann has also accepted Noor, who starts the day after Maya's tenth.
pub fn back_to_back() -> Staffed {
  staffed = staffed_office()
  pair(staffed.cy.client, add_hire(staffed.cy.client, "Noor", 30), staffed.ann)
  wait(1m)  // for the mail about that
  staffed
}

pub data PatchyCover { admin: TestClient, maya: Actor, ann: Actor, bo: Actor, eve: Actor }

// Maya's buddy is Ann, who is away on Thursdays, and off on the 15th and 16th. Bo can cover
// Tuesdays and Thursdays, apart from the 25th, and Eve only Thursdays. Nobody else comes in on
// Mondays.
pub fn patchy_cover() -> PatchyCover {
  admin = signed_in("admin")
  (maya, ann) = (new_hire(admin, "Maya", 8), buddy(admin, "Ann", [:monday, :tuesday]))
  (bo, eve) = (buddy(admin, "Bo", [:tuesday, :thursday]), buddy(admin, "Eve", [:thursday]))
  pair(admin, maya.id, ann)
  take_off(ann.client, 15, 16)
  take_off(bo.client, 25, 25)
  PatchyCover { admin, maya, ann, bo, eve }
}

pub data Intake {
  admin: TestClient,
  cy: Actor,
  ann: Actor,
  gus: Actor,
  bo: Actor,
  eve: Actor,
  maya: Actor,
  noor: Actor,
}

// Maya and Noor both start on March 8. Cy, a coordinator, asked Ann for Maya and Gus for Noor, who
// accepted. Those two are in on Mondays and Tuesdays, and Bo and Eve on Thursdays. So each new hire
// has gaps on March 11, 18 and 25.
pub fn intake() -> Intake {
  (admin, cy) = (signed_in("admin"), coordinator("cy"))
  (ann, gus) = (buddy(admin, "Ann", [:monday, :tuesday]), buddy(admin, "Gus", [:monday, :tuesday]))

  // These are added out of order, so that an id can't pass for a name.
  (eve, bo) = (buddy(admin, "Eve", [:thursday]), buddy(admin, "Bo", [:thursday]))
  (noor, maya) = (new_hire(cy.client, "Noor", 8), new_hire(cy.client, "Maya", 8))
  pair(cy.client, maya.id, ann)
  pair(cy.client, noor.id, gus)
  wait(1m)  // for the mail about that
  Intake { admin, cy, ann, gus, bo, eve, maya, noor }
}
