// How scenes read the mail, and the words that they expect in it.
import server/scenarios { checkpoint, last_as_reply, set_peer, wait }

// Does something, and returns the first sentence of the mail that each person then gets. Nobody may
// get two, and nobody who isn't listed here may get any.
pub fn mail_after(act: fn()) -> List<Text> {
  since = checkpoint()
  act()
  wait(20s)
  lines = ["admin", "Ann", "Bo", "cy", "di", "Eve", "Gus", "maya", "noor"].filter_map(name => {
    sent = since.outgoing_calls("MAIL {name}@example.com")
    if sent.is_empty() { return none }
    some(Text("{name}: {last_as_reply(sent).body.lines()[0].cut('.').0}"))
  })

  expect since.outgoing_calls("MAIL").size == lines.size
  lines
}

// The same, but no mail can be sent until `act` is over. What was held up then has 15 minutes to
// arrive, and nothing may follow it.
pub fn mail_after_outage(act: fn()) -> List<Text> {
  lines = mail_after(() => {
    stop_mail()
    act()
    let_mail_through()
  })

  expect mail_after(() => wait(2h)).is_empty()
  lines
}

pub fn stop_mail() { set_peer("smtp", :down, optional: true) }

// The server tries again at least every ten minutes.
pub fn let_mail_through() {
  set_peer("smtp", :ok)
  wait(15m)
}

// How each whole mail ends.
pub const link = "\n\nhttps://app.example\n"

// ## About a buddy

pub fn asked_as_buddy(name: Str, hire: Str) -> Text {
  "{name}: You've been asked to be {hire}'s buddy"
}

pub const ann_is_asked = asked_as_buddy("Ann", "Maya")
pub const ann_is_released = "Ann: You're no longer needed as Maya's buddy"
pub const maya_has_a_buddy = "maya: See who will be there on each of your first ten office days:"
pub const maya_has_no_buddy = "maya: You have no buddy for now"

pub const no_buddy_mail: Text =
  "You have no buddy for now. Once you have one, they'll appear here:{link}"

pub fn told_of_no(name: Str) -> Text { "{name}: The person you asked won't be Maya's buddy" }

pub fn told_of_no_in_place_of_asker(name: Str) -> Text {
  "{name}: The person who was asked won't be Maya's buddy"
}

pub fn told_of_new_days(name: Str) -> Text {
  "{name}: Maya has no buddy for now, since their days have changed"
}

// ## About a stand-in

pub fn asked_to_stand_in(name: Str, hire: Str, day: Int) -> Text {
  "{name}: You've been asked to stand in for {hire} on Thursday, March {day}"
}

// `stage` is "asked" or "booked".
pub fn no_longer(stage: Str, name: Str, day: Int) -> Text {
  "{name}: You're no longer {stage} to stand in for Maya on Thursday, March {day}"
}

pub const maya_has_no_stand_in =
  "maya: You no longer have a confirmed stand-in on Thursday, March 11"

pub fn told_of_no_stand_in(name: Str) -> Text {
  "{name}: Maya no longer has a confirmed stand-in on Thursday, March 11"
}
