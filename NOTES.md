# Notes

## Rules that always hold
1. A buddy who is absent on the first day never ranks above one who is present. Among those who are alike in that, one who shares fewer of the first ten office days never ranks above one who shares more.
2. Every new hire has ten office days, and the office is open on all of them.
3. Every click that changes a plan in the preview changes the ten days that it shows.
4. Only an available volunteer gets a new request, and nobody is their own buddy.
5. Nobody becomes a buddy unless a coordinator asked them and they accepted. A calendar never promises a buddy for a day that they haven't accepted.
6. Nobody is the buddy, accepted or kept on, of two new hires whose first ten days overlap.
7. Only someone who said no, or stepped down, is marked "Declined".
8. A new hire whose buddy drops out is told so, and never why. If changed days were the cause, the coordinator who asked is told too, unless they made the change.
9. A suggested stand-in can cover the gap, and a gap has a stand-in, booked or suggested, whenever somebody can cover it.
10. Nobody is booked to stand in for two new hires on one day.
11. A calendar calls a stand-in confirmed only if they themselves confirmed that day for that new hire, and are in the office on it.
12. Only you can change your office days and your time off, and only you can see why you're away. Not even an admin can.
13. Only a coordinator or an admin can add, change or remove a new hire, approve a volunteer, or close or reopen the office.
14. Inviting someone, or adding a new hire, never changes the name or the role of anyone who already has an account or an invitation.

These rules, and the code, use four terms:
- A volunteer is *available* once they're approved, unless they're on a break.
- A buddy is *kept on* while they stay the buddy, but have yet to answer about changed days.
- A *gap* is one of a new hire's ten days that their buddy has accepted and is away on.
- A volunteer *can cover* a gap if they're available, are in that day, haven't passed on it, and aren't the new hire.

## Other rules

### Who may see and do what
| Who | Sees | Does |
|-|-|-|
| Anyone who has joined | Their own schedule | Volunteers, by entering their office days and time off |
| An approved volunteer | Also the new hires that they've been asked to take or have accepted, and the coming days on which they're suggested, asked or booked as a stand-in. They see a new hire's email address only once they've accepted, or while they're kept on | Accepts, declines or steps down. Confirms, passes on or withdraws from a stand-in day |
| A new hire | Their own ten days, the closed days between them, their buddy if one has accepted or is kept on, whether the buddy is in on each accepted day, and the stand-ins, confirmed or suggested, with the desk and email address of each | |
| A coordinator | Every new hire and ranking, the coming closed days in date order, and each volunteer's office days and dates off. They're only shown a calendar once it has a buddy or a booking | Adds new hires, closes and reopens the office, asks buddies and stand-ins, takes back a stand-in's request or booking, approves volunteers, and invites or disables members |
| An admin | The same as a coordinator | Also gives roles, and can demote or disable another admin |

### Accounts and names
- Anyone may join, with any address. A stranger sees nobody until they're approved.
- Disabling an account removes that person as a new hire, releases them from every new hire who hasn't finished, and takes back their approval. Nothing else undoes an approval.
- Inviting someone or adding a new hire at an address that has an account or an invitation is refused, unless it's under the owner's name, which the refusal gives. Capitals and spacing make no difference, but accents do, and two people with one name can't be told apart. Inviting someone again with another role is refused too. A refusal changes nothing, and mails nobody.
- Adding a new hire who hasn't used their invitation sends a new one, unless they were invited as a coordinator or an admin. Only an admin can send that again.
- A name is refused if it has a control character (Unicode's Cc, which has tabs and line breaks), U+2028 or U+2029. One that's already saved with such a character still works, even on "Invite again", and mail shows a space in its place.

### Days
- There's one office, in one time zone.
- The start date is always the first of the ten office days, whatever its weekday.
- A coordinator can skip or add single days, up to 40 of each. Those stay as they were entered, even if they're closed or come after the tenth. The preview shows closed days and dims those after the tenth, and neither can be clicked.
- A new hire can be added, and a buddy can be asked, answer or be released, until the tenth day has passed.
- A volunteer who is a new hire too counts as away until their own start date.
- Time off that's already over can't be added. A volunteer can have 200 entries.

### Closed days
- A closed day is nobody's office day, even if it was added by hand, and it uses up none of the 40. A new hire who had it among their ten gets their next office day at the end, whenever they were added. Reopening gives it back to those whose plan has it.
- For buddies, stand-ins and mail, a closing or a reopening that changes a new hire's ten days counts as an edit of them. So reopening doesn't give a lost buddy back.
- Closing and reopening are only for today or later, and doing either twice changes nothing. No day in the year 9999 can be closed, since dates end there and rule 2 needs the room.
- Closing a day on which anyone starts is refused, with all of their names. So is a start date that's closed, even a past one.
- The page only asks first if a closing would cost new hires their accepted or kept-on buddy. It then names them all, and the coordinator can cancel. If someone who wasn't named would lose theirs by the time that the coordinator goes on, the closing is refused, and trying again names them.

### Buddies
- Only available volunteers are ranked. A tie goes to whoever is free, then to whoever has accepted fewer new hires, and then by name.
- Overlap compares the whole stretch from day one to day ten. So someone who comes in on Mondays overlaps someone who comes in on Tuesdays of the same weeks.
- A buddy who has accepted overlapping days keeps their place in the ranking, but can't be asked. One who is away on day one can be asked, after a warning.
- A new hire has one request at a time. A buddy may have several that overlap, and can accept only one of them.
- A buddy stays the buddy if their schedule changes. A break ends none of their new hires, requests to be a buddy or bookings.
- If a new hire's ten days change, their buddy is asked again. If the old days were over, that's a new request, and costs the new hire no buddy.
- A buddy who is asked again is kept on if the old days weren't over, a day that they last accepted is among the new ten, and the new ten overlap no other new hire whom they've accepted or are kept on for. Each further change is judged the same way, even one that brings the accepted days back. Once one fails, it's a plain request until they accept.
- While a buddy is kept on, the calendar names them. The days that they accepted show them or a stand-in, and the others say that they have yet to confirm. The board says "Waiting for an answer", and their row in the ranking says "Kept on". In all else they count as having accepted the whole new stretch, and declining is stepping down.

### Stand-ins
- On each day, bookings and requests are counted first. The other gaps then take turns, by the new hire's start date and then name. Each gets whoever can cover it and is standing in for the fewest new hires so far that day, even someone who is booked elsewhere and so can't confirm. A booking and a suggestion each count as one.
- A tie goes to someone with no new hire of their own then, next to whoever covers the most of the buddy's days away, and then by name. A day that someone has passed on still counts toward covering the most. Suggestions follow everyone's schedules, so they can change.
- The suggested stand-in can confirm a gap, which *books* them, even if they have a new hire of their own.
- For an unbooked gap, a coordinator can ask anyone who can cover it and isn't booked that day. That person becomes the suggestion, in place of anyone who was asked before. The new hire isn't shown that they were asked.
- Asking, confirming, withdrawing and taking back are only for today or later. Taking back a request or a booking doesn't keep that person from being suggested.
- Passing on a day passes for every new hire on that day, and ends no booking. Withdrawing ends the booking, and passes too.
- A request ends once that's no longer a gap that they could be asked for, as when they pass, go on a break or confirm someone else, or the day is over.
- A booking also ends when the stand-in is no longer in that day or is disabled, when the day is no longer among the new hire's ten, or when a buddy who has accepted that day is in. That goes for past days too. It outlasts losing the buddy, and the calendar still shows it.
- A request or a booking that has ended doesn't come back when the cause is undone.

### The calendar and the board
- A calendar says "away" both for time off and for a day that the buddy doesn't usually come in. A new hire may still guess at time off, since only the reason is secret.
- It says "Office closed" on each closed day from Monday to Friday between day one and day ten, and on a Saturday or a Sunday too if any of the ten is on a weekend.
- After day ten, nothing in a new hire's menu leads to their calendar, but it's still at /first-days. Its past days follow today's schedules, so they can name a buddy or a stand-in who came later.
- A first day's note and a volunteer's hello keep their line breaks wherever they're shown, apart from any at either end.
- Up to and on day one, the board warns if a buddy who is asked, has accepted or is kept on will be away then.
- A row on the board says how many of the gaps from today on are booked, and how many have nobody. A new hire who has a gap with nobody counts once under "Need your attention". A booking that has outlasted the buddy isn't a gap, so it isn't counted.

### Mail
| Who is mailed | When |
|-|-|
| A buddy | They're asked, asked again for other days, or released |
| A stand-in | They're asked, or their request or booking ends. The mail names the new hire and the day |
| A new hire | A buddy accepts. Or their accepted or kept-on buddy stops being that, for any cause, unless they've been removed or their days were over. That mail only says that they have no buddy for now |
| The coordinator who asked the buddy | The buddy declines, steps down or is released, or is lost because the days changed |
| The new hire, and the coordinator who last asked a buddy for them | A booking ends, and the day is still among the ten with no buddy in. The mail names the day, and never says why |

- Nobody is mailed about what they did themselves, about a stand-in's past day, or about a mere suggestion.
- Only a coordinator or an admin gets a coordinator's mail. If the one who asked is disabled or just a member, either then or by the time that it can be sent, every coordinator and admin is mailed in their place. That includes any who have yet to use their invitation.
- A mail is dropped if it's no longer true by the time that it can be sent, as when someone has been booked again for a day that lost its stand-in. No mail about a buddy is sent once the new hire's tenth day has passed, whoever it's for, and even if they've been removed.
