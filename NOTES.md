# Notes

## Open questions
- Should the two other bugs in REVIEWS.md be fixed? A tie between stand-ins puts "Zoe" before "bo" and "Émile", and searching Volunteers for "On a break" finds nobody. The ticket names neither, and keeps today's behavior for the reviews' other questions, so they're as they were.

## Rules that always hold
1. A buddy who is absent on the first day never ranks above one who is present.
2. Among those who are alike in that, one who shares fewer of the first ten office days never ranks above one who shares more.
3. Nobody is the buddy, accepted or kept on, of two new hires whose first ten days overlap.
4. Nobody becomes a buddy unless a coordinator asked them and they accepted. A calendar never promises a buddy for a day that they haven't accepted.
5. Nobody is their own buddy.
6. Only the person who is away can see why.
7. A suggested stand-in can cover the gap, and a gap has a stand-in, booked or suggested, whenever somebody can cover it.
8. Only you can change your office days and your time off.
9. Only a coordinator can add, change or remove a new hire, or approve a volunteer.
10. Only an available volunteer gets a new request.
11. A new hire whose buddy drops out is told so, and never why.
12. Only someone who said no, or stepped down, is marked "Declined".
13. Nobody is booked to stand in for two new hires on one day.
14. A calendar calls a stand-in confirmed only if they themselves confirmed that day for that new hire, and are in the office on it.
15. Every new hire has ten office days, and the office is open on all of them.
16. Only a coordinator or an admin can close or reopen the office.
17. Inviting someone, or adding a new hire, never changes the name or the role of anyone who already has an account or an invitation.
18. Every click that changes a plan in the preview changes the ten days that it shows.
19. When changed days cost a new hire their buddy, the coordinator who asked is told, unless they made the change.

A *gap* is one of a new hire's ten days that their buddy has accepted and is away on. A volunteer *can cover* it if they're available, are in that day, haven't passed on it, and aren't the new hire.

### Who may see and do what
| Who | Sees | Does |
|-|-|-|
| Anyone who has joined | Their own schedule | Volunteers, by entering their office days and time off |
| An approved volunteer | Also the new hires that they've been asked to take or have accepted, and the coming days on which they're suggested, asked or booked as a stand-in | Accepts, declines or steps down. Confirms, passes on or withdraws from a stand-in day |
| A new hire | Their own ten days, the closed days between them, their buddy if one has accepted or is kept on, whether the buddy is in on each accepted day, and the stand-ins, confirmed or suggested, with the desk and email address of each | |
| A coordinator | Every new hire, ranking and calendar, the closed days, and each volunteer's office days and dates off | Adds new hires, closes and reopens the office, asks buddies and stand-ins, takes back a stand-in's request or booking, approves volunteers, and invites or disables members |
| An admin | The same as a coordinator | Also gives roles |

## Other rules
- There's one office, in one time zone.
- Anyone may join, with any address. A stranger sees nobody until they're approved, and an approval is only undone by disabling the account.
- Overlap compares the whole stretch from day one to day ten. So someone who comes in on Mondays overlaps someone who comes in on Tuesdays of the same weeks.
- A calendar stays open after day ten, and its past days follow today's schedules. So a past day can name a buddy or a stand-in who came later.
- Reasons for time off are hidden from coordinators and admins too.
- A new hire may guess at time off, as when a buddy is in on one Monday and away on the next. Only the reason is secret.
- The start date is always the first of the ten office days, whatever its weekday.
- A new hire sees "away" both for time off and for a day that their buddy doesn't usually come in.
- A coordinator can skip or add single days, up to 40 of each. In the preview, a day after the tenth is dimmed and can't be clicked. If it was skipped or added earlier, it stays as it was entered.
- A volunteer is available once they're approved, unless they're on a break. Only those who are available are ranked, or are suggested or asked as stand-ins. A break doesn't end the new hires, the requests to be a buddy or the bookings that they already have.
- A volunteer who is a new hire too counts as away until their own start date.
- A tie in the ranking goes to whoever is free, then to whoever has accepted fewer new hires, and then by name.
- A buddy who has accepted overlapping days keeps their place in the ranking, but can't be asked. One who is away on day one can be asked, after a warning.
- A new hire has one request at a time. A buddy may have several that overlap, and can accept only one of them.
- If a new hire's ten days change, their buddy is asked again. If the old days were over, that's a new request.
- A buddy who is asked again is *kept on* until they answer, if the old days weren't over, a day that they last accepted is among the new ten, and the new ten overlap no other new hire whom they've accepted or are kept on for. Each further change is judged the same way, even one that brings the accepted days back. Once one fails, it's a plain request until they accept.
- While a buddy is kept on, the calendar names them. The days that they accepted show them or a stand-in, and the others say that they have yet to confirm. The board says "Waiting for an answer", and their row in the ranking says "Kept on". In all else they count as having accepted the whole new stretch, and declining is stepping down.
- If a buddy's schedule changes, they stay the buddy. The board warns if one who has accepted will miss day one.
- Someone who has already started can be added, and buddies can be asked, answer or be released, until the tenth day has passed.
- If an address has an account or an invitation, inviting someone or adding a new hire there under another name is refused, with the name of its owner. Capitals and spacing make no difference, but accents do. Inviting someone again with another role is refused too. A refusal changes nothing, and mails nobody.
- Adding a new hire who hasn't used their invitation sends a new one, unless they were invited as a coordinator or an admin. Only an admin can send that again.
- A buddy sees a new hire's email address only after accepting, which includes while they're kept on.
- Wherever a name is entered, it's refused if it has a control character (Unicode's Cc, which has tabs and line breaks), U+2028 or U+2029. A name that was saved with one stays as it is, even on "Invite again", and mail shows each such character as a space.
- A first day's note and a volunteer's hello keep their line breaks wherever they're shown, apart from any at either end.
- Time off that's already over can't be added. A volunteer can have 200 entries.
- A buddy is emailed when they're asked, asked again for other days or released, a new hire when a buddy accepts, and the coordinator who asked when the buddy declines, steps down or is released by someone else. Nobody is emailed about what they did themselves.
- If the coordinator who asked is disabled or just a member, either then or by the time that their mail can be sent, every coordinator and admin is emailed in their place. That includes any who have yet to use their invitation.
- A new hire is emailed whenever their accepted or kept-on buddy stops being that, for any cause, unless they've been removed or their days were over. It only says that they have no buddy for now. If the cause is that their days changed, by an edit, a closing or a reopening, the coordinator who asked is emailed that too. New days for someone whose old ones were over cost them no buddy.
- A mail is dropped if it's no longer true by the time that it can be sent, or is for a coordinator who no longer is one. Once a new hire's tenth day has passed, any mail about their buddy that's still waiting is dropped, whoever it's for, and even if they've been removed.
- Disabling an account removes that person as a new hire, takes back their approval, and releases them from every new hire who hasn't finished.

### Closed days
- Closing and reopening are only for today or later, so a closed day that has passed stays closed. Doing either twice changes nothing. Coordinators see the coming closed days, in date order.
- A closed day is nobody's office day, even if it was added by hand. A new hire who had it among their ten gets their next office day at the end, whenever they were added.
- Reopening gives the day back to those whose plan has it. Days that were skipped or added by hand stay as they were entered, and closed days use up none of the 40. The form's preview shows a closed day, but it can't be clicked.
- Closing a day on which anyone starts is refused, with all of their names. So is a start date that's closed, even a past one.
- Closing or reopening changes a new hire's ten days just as an edit does. So their buddy is asked again and may be kept on, a request or a booking for a day that they lose ends, and the same mail is sent. A new hire whose days stay the same isn't affected.
- Before closing a day that would cost any new hires their accepted or kept-on buddy, the page names them all, and the coordinator can cancel. Otherwise it asks nothing, and nor does reopening. If someone who wasn't named would lose theirs by the time that the coordinator goes on, the closing is refused, and trying again names them. Reopening doesn't give a lost buddy back.
- A calendar says "Office closed" on each closed day from Monday to Friday between day one and day ten. It says so on a Saturday or a Sunday too, if any of the ten is on a weekend.
- No day in the year 9999 can be closed. Dates end there, so rule 15 needs it.

### Stand-ins
- On each day, bookings and requests are counted first. The other gaps then take turns, by the new hire's start date and then name. Each gets whoever can cover it and is standing in for the fewest new hires so far that day, even someone who is booked elsewhere and so can't confirm. A booking and a suggestion each count as one.
- A tie goes to someone with no new hire of their own then, next to whoever covers the most of the buddy's days away, and then by name. Suggestions follow everyone's schedules, so they can change.
- The suggested stand-in can confirm a gap, which *books* them. Having a new hire of their own is no bar.
- For an unbooked gap, a coordinator can ask anyone who can cover it and isn't booked that day. That person becomes the suggestion, in place of anyone who was asked before. The new hire isn't shown that they were asked.
- A request ends once that's no longer a gap that they could be asked for, as when they pass, go on a break or confirm someone else, or the day is over.
- Asking, confirming, withdrawing and taking back are only for today or later. A coordinator can take back a request or a booking, which doesn't keep that person from being suggested.
- Passing on a day passes for every new hire on that day, and ends no booking. Withdrawing ends the booking, and passes too.
- A booking also ends when the stand-in is no longer in that day or is disabled, when the day is no longer among the new hire's ten, or when a buddy who has accepted that day is in. That goes for past days too. It outlasts losing the buddy, and the calendar still shows it.
- A request or a booking that has ended doesn't come back when the cause is undone.
- A volunteer is emailed the name and the day when they're asked, and when somebody else ends their request or booking.
- When a booking ends, and the day is still among the ten with no buddy in, the new hire and the coordinator who last asked a buddy for them are emailed the day, and never why. That mail is no longer true once someone is booked again.
- Nobody is emailed about a past day or a mere suggestion. The rules above about one's own actions, mail that's no longer true and a coordinator who has gone apply.
- A row on the board says how many of the gaps from today on are booked, and how many have nobody. A new hire who has a gap with nobody counts once under "Need your attention". A booking that has outlasted the buddy isn't a gap, so it isn't counted.
- Up to and on day one, a row also warns if a buddy who is asked or kept on will be away then.
