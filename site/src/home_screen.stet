// Sends each person on to the screen that they're most likely to want.
import router
import ../../src/account
import ../../src/calendars
import ./layout { Shell }

table home_for(is_starting: Bool, is_coordinator: Bool) -> Literal {
  true | _    => "first-days"
  _    | true => "hires"
  _    | _    => "buddying"
}

view Home() at "/" in Shell {
  live is_starting = await Server.calendars.is_starting()
  live is_coordinator = await Server.account.is_coordinator()

  task go_on { router.replace("/{home_for(@is_starting, @is_coordinator)}") }
}
