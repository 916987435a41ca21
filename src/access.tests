import calls { ExportCall }
import server/access_test { Customer }
import server/scenarios { TestClient, anonymous }
import server/two_worlds
import ./account { joined, signed_in }
import ./cover
import ./main { play }
import ./offices { PatchyCover, patchy_cover }
import ./people { invited }
import ./scenes {
  Actor, accepting, add_hire, asking, asking_stand_in, buddy, declining, march, new_hire,
  taking_back, volunteered,
}
import ./time_off

// This fails if a user can see or change what's another's, or use what's only for staff. It finds
// each export by itself. What the app is meant to share is listed here.
test "each route keeps users apart" with scenarios {
  set_time_limit(5m)
  access_test.run(play, set_up_users, [
    :shared("/_calls/account/join"),
    :shared("/_calls/reset/*"),
  ])
}

// The test above lets a `:shared` route send anything. This one plays a scene twice, changing only
// a secret, and fails if any route then sends an outsider something different.
test "only staff can tell what a member's email address is" with scenarios {
  set_time_limit(5m)
  two_worlds.run(play, worlds => {
    office = patchy_cover()
    outsiders = [office.maya.client, office.bo.client, volunteered("Gus", [:monday]), anonymous()]
    _ = worlds.secretly_either(
      owner: office.admin,
      outsiders: outsiders,
      () => office.admin.post_call(Server.people.invite("Pia", "pia@example.com", :member)),
      () => office.admin.post_call(Server.people.invite("Pia", "pya@example.com", :member)),
    )

    try_each_decision(office, outsiders)
  })
}

test "nobody else can tell why someone is away, neither their new hire nor an admin"
    with scenarios {
  set_time_limit(5m)
  two_worlds.run(play, worlds => {
    office = patchy_cover()
    PatchyCover { admin, maya, ann, bo, .. } = office
    outsiders = [maya.client, bo.client, admin, anonymous()]
    _ = worlds.secretly_either(
      owner: ann.client,
      outsiders: outsiders,
      () => ann.client.post_call(Server.time_off.add(march(8), none, "Surgery")),
      () => ann.client.post_call(Server.time_off.add(march(8), none, "A job interview")),
    )

    try_each_decision(office, outsiders)
  })
}

// Ann is at home on Thursdays anyway.
test "a new hire can't tell time off from a day at home" with scenarios {
  set_time_limit(5m)
  two_worlds.run(play, worlds => {
    office = patchy_cover()
    PatchyCover { maya, ann, .. } = office
    _ = worlds.secretly(
      owner: ann.client,
      outsiders: [maya.client],
      () => ann.client.post_call(Server.time_off.add(march(10), march(12), "Surgery")),
    )

    try_each_decision(office, [maya.client])
  })
}

// two_worlds can't make up arguments for these writes. Noor has the same ten days as Maya, so
// they're all about the days on which Ann is away.
fn try_each_decision(office: PatchyCover, outsiders: [TestClient]) {
  PatchyCover { admin, maya, ann, bo, .. } = office
  noor = add_hire(admin, "Noor", 8)
  for outsider in outsiders { _ = outsider.post_call(asking(admin, noor, ann.id)) }
  send_from_all(admin, outsiders, asking(admin, noor, bo.id))
  send_from_all(bo.client, outsiders, accepting(bo, noor))
  send_from_all(bo.client, outsiders, declining(bo, noor))
  send_from_all(bo.client, outsiders, Server.cover.pass(march(11)))
  send_from_all(bo.client, outsiders, Server.cover.undo_pass(march(11)))
  send_from_all(admin, outsiders, asking_stand_in(admin, bo, maya, 11))
  send_from_all(admin, outsiders, taking_back(admin, maya, 11))
  send_from_all(bo.client, outsiders, Server.cover.confirm(maya.id, march(11)))
  send_from_all(bo.client, outsiders, Server.cover.withdraw(maya.id, march(11)))
}

// The call has to work for `sender`, or the scene would only compare refusals.
fn send_from_all(sender: TestClient, outsiders: [TestClient], call: ExportCall<()>) {
  sender.send(call)
  for outsider in outsiders { _ = outsider.post_call(call) }
}

// List what a lower role may use after `except`, so that a route that's added later is refused too.
const only_for_admins = """
  /_calls/people/* except /_calls/people/list /_calls/people/invite /_calls/people/withdraw
  /_calls/people/set_disabled
  """

// This is called for each of two users, on one server. If the test can't make an export work, it
// prints a line to add here, and a release waits for that.
fn set_up_users(name: Str) -> Customer {
  (signed_out, admin) = (joined("old-{name}"), signed_in("admin"))
  user = buddy(admin, name, [:monday])
  (hire, helper) = hire_and_stand_in(admin, name)
  user.client.send(Server.time_off.add(march(9), none, "{name}'s secret"))
  expect signed_out.post("/_calls/sign_out", "").status() == 204
  ((clerk, _), (leaver, leaver_id)) =
    (invited("clerk-{name}", :coordinator), invited("left-{name}", :coordinator))
  admin.send(asking(admin, hire.id, user.id))
  user.client.send(accepting(user, hire.id))
  gaps = helper.client.send(Server.cover.mine()).duties.map(duty => duty.day)
  helper.client.send(Server.cover.pass(gaps[0]))
  for day in gaps[1..] { helper.client.send(Server.cover.confirm(hire.id, day)) }
  helper.client.send(Server.cover.withdraw(hire.id, gaps[1]))
  Customer {
    people: [user.client, hire.client, helper.client],
    staff: [copy admin, copy clerk],  // They may see every user's data.
    staff_only: [
      "/_calls/people/*", "/_calls/pool/*", "/_calls/hires/*", "/_calls/calendars/of_hire",
      "/_calls/board/*", "/_calls/picking/*", "/_calls/gaps/*", "/_calls/closing/*",
    ],
    refused: [(signed_out, "/_calls/account/my_name"), (clerk, only_for_admins)],
    leavers: [(leaver, admin.new_call(Server.people.set_disabled(leaver_id, true)))],
  }
}

// Stand-ins come from the whole office. So that each user's is only suggested to their own new
// hire, they're off while the other's starts. They also top the ranking, since the test asks
// whoever does, and the user is refused once they've accepted someone.
fn hire_and_stand_in(admin: TestClient, name: Str) -> (Actor, Actor) {
  (start, other_start) = if name == access_test.names[0] { (1, 29) } else { (29, 1) }
  helper = buddy(admin, "helper-{name}", [:monday, :tuesday])
  helper.client.send(Server.time_off.add(march(other_start), march(other_start).plus_days(25), ""))
  (new_hire(admin, "hire-{name}", start), helper)
}
