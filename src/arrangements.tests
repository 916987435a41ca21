import calls { Seen }
import server/scenarios { stored_rows, wait }
import ./main { play }
import ./offices { Intake, intake }
import ./people
import ./pool
import ./scenes {
  accepting, add_hire, asking, cancel_time_off, companions, confirm, declining, move_start, pair,
  pause, remove_hire, set_weekdays, skip_day, take_off, thursdays,
}

with scenarios

test "a booking that has ended doesn't come back when the cause is undone" {
  play(() => {
    Intake { admin, ann, bo, maya, noor, .. } = intake()
    confirm(bo, maya, 11)
    match each(
      "time off",
      "other days",
      "starts later",
      "disabled",
      "moved",
      "removed",
      "buddy in",
    ) {
      "time off" => {
        take_off(bo.client, 11, 11)

        // Eve now covers more of the gaps than Bo does, so Maya, whose turn is first, gets her for
        // all three.
        expect thursdays(maya) == "Eve Eve Eve" and thursdays(noor) == "Eve Bo Bo"
        cancel_time_off(bo.client)
      }
      "other days" => {
        set_weekdays(bo.client, [:friday])
        set_weekdays(bo.client, [:thursday])
      }
      "starts later" => move_start(admin, add_hire(admin, "Bo", 15), 1)
      "disabled" => {
        for is_gone in [true, false] { admin.send(Server.people.set_disabled(bo.id, is_gone)) }
        admin.send(Server.pool.approve(bo.id))
      }
      "moved" => {
        for start in [15, 8] { move_start(admin, maya.id, start) }
      }
      "removed" => {
        remove_hire(admin, maya.id)
        pair(admin, add_hire(admin, "Maya", 8), ann)
      }
      else => {
        set_weekdays(ann.client, [:thursday])
        set_weekdays(ann.client, [:monday, :tuesday])
      }
    }

    expect thursdays(maya) == "Bo Bo Bo"
  })
}

test "a past booking ends for good too" {
  play(() => {
    Intake { bo, maya, .. } = intake()
    confirm(bo, maya, 11)
    wait(24h * 11)
    set_weekdays(bo.client, [:friday])
    expect thursdays(maya) == "Eve Eve Eve"
    set_weekdays(bo.client, [:thursday])
    expect thursdays(maya) == "Bo Bo Bo"
  })
}

test "skipping a day ends only that day's booking, and a kept-on buddy who is in ends the other" {
  play(() => {
    Intake { cy, ann, bo, maya, .. } = intake()
    for day in [11, 18] { confirm(bo, maya, day) }
    skip_day(cy.client, maya.id, 18)
    expect companions(maya) == "buddy buddy Bo! buddy buddy buddy buddy Bo buddy unconfirmed"
    expect stored_rows("arrangements").size == 1
    set_weekdays(ann.client, [:monday, :tuesday, :thursday])
    expect companions(maya) == "buddy buddy buddy buddy buddy buddy buddy buddy buddy unconfirmed"
  })
}

test "a buddy who is in only ends a booking by accepting" {
  play(() => {
    Intake { cy, ann, bo, eve, maya, .. } = intake()
    confirm(bo, maya, 11)
    ann.client.send(declining(ann, maya.id))
    if each(false, true) { pause(bo.client) }
    cy.client.send(asking(cy.client, maya.id, eve.id))
    expect companions(maya) == "? ? Bo! ? ? ? ? ? ? ?"
    eve.client.send(accepting(eve, maya.id))
    expect thursdays(maya) == "buddy buddy buddy"
    eve.client.send(declining(eve, maya.id))
    expect thursdays(maya) == "? ? ?"
  })
}
