// Sends each person on to the screen that they're most likely to want.
import router
import ./layout { Shell }

view Home() at "/" in Shell {
  task go_on { router.replace("/buddying") }
}
