# Reviews

## 2027-01-08, after "Close the office for a day"
Three bugs, and none breaks a rule in SPEC.md. Dates are in 2027. Maya comes in on Mondays, Tuesdays and Thursdays from March 8, so her tenth day is March 29. Her buddy Ann has accepted, and is in on Mondays and Tuesdays.

### What I tried
- On the built server: a stranger and a member on the coordinators' routes, a coordinator against an admin, a repeated call, odd names and addresses, and dates from the year 0 to 9999.
- About 6,400 random changes by four callers at once, including closing and reopening, with four kills and restarts. After each round, plain Python checked the days, rankings, overlaps and bookings, and that stand-ins are told what the calendars say. Nothing was wrong or lost.
- 300 new hires, and 80 volunteers with 200 entries of time off each. The board, a ranking, a calendar, a volunteer's days and closing a day each took under 30 ms.
- On the page: the preview, two coordinators editing one plan, a day closed while a form or a calendar is open, a tab left open for two weeks, and a calendar on a phone.
- I read mail from the log, and didn't try a failing relay or a damaged data folder.

### Bugs
1. **In the preview, a click on a day after the tenth is saved unseen, and can do the opposite of what was meant.**
   - Input: edit Maya. Under "Click a day to skip it, or to add it", Tuesday, March 30 is blank, like any day that she doesn't come in. Click it to add it, and click Saturday, April 3 too. Save, and then close March 29.
   - Right answer: her tenth day is March 30. That's her next office day, as in the ticket's case 1, and nobody chose to skip it. A click should show what it did, or do nothing.
   - What happened: neither click changed the preview, but the plan was saved with March 30 *skipped* and April 3 added. Her tenth day became April 1. Once March 25 was closed too (and the 26th, which isn't hers), her calendar told her to come in on Saturday, April 3. Nothing warned of either.
   - It needs no closed day: to swap her last day, click March 30 and then March 29. Day 10 is April 1.
2. **A tie between stand-ins doesn't go by name, if a name begins with a small or an accented letter.**
   - Input: approve "Zoe", "Émile" and "bo", who are each in on Thursdays alone. Open Maya's calendar.
   - Right answer: bo on March 11, 18 and 25. NOTES.md breaks the last tie "by name", and Maya's ranking has them as bo, Émile, Zoe.
   - What happened: Zoe is suggested on all three.
3. **The refusal for an address that's already a new hire's can name the wrong person.**
   - Input: Noor is a new hire, and hasn't used her invitation. Add "Omar", with noor@example.com by mistake.
   - Right answer: a refusal that names Noor, whose address it is.
   - What happened: "Omar is already a new hire." He isn't one, so a coordinator who believes it leaves him without a buddy. Nothing is saved.

### For the owner to decide
1. **Closing a day can take a new hire's buddy away, and no coordinator is told.** This is the open question in NOTES.md. Ann has also accepted Noor, from March 30. Cy closes March 11, which just succeeds. Maya is mailed that she has no buddy. Ann is mailed "Can you be a buddy?", and is refused if she accepts. The board says "Buddy is taken", but no coordinator is mailed. After reopening, Maya still has no buddy until Ann accepts again. Should closing first name those who would lose theirs?
2. **Closing a day takes a buddy who will miss day one out of "Need your attention".** Ann takes March 8 off, so Maya's status is "Buddy is away on day one". Cy closes March 15. It's now "Waiting for an answer", which that total leaves out, and only the row's small warning is left.
3. **Closing several days mails the buddy once for each, and never the new hire.** Closing March 15, 16 and 18 sent Ann "Can you be a buddy?" three times, with no word of a closed day. Maya, who may have noted her days, was sent nothing.
4. **Does a day that someone passed on count as one that they "cover"?** Bo and Eve are in on Thursdays, and Bo passes on March 18 and 25. He's still preferred for March 11, though Eve can cover all three, so Maya gets two faces. If he takes those days off instead, Eve gets all three. NOTES.md reads as if a pass should count, but src/cover.tests expects today's answer.
5. **A coordinator can't open a calendar until it has a buddy or a booking.** So in the ticket's case 1, only Maya and Noor see "Office closed". NOTES.md says that a coordinator sees every calendar.
6. **A reason for time off is still in the data folder after it's removed,** as plain text. README.md warns of that, but the form says "only you can see". It wasn't in the log.

## 2027-01-08, a second look
Four more bugs, and none breaks a rule in SPEC.md. The code hasn't changed since the review above, so its findings stand. Maya and Ann are as above, and Cy is the coordinator who asked Ann.

### What I tried
- Mail through a relay that refuses one address, defers another, or is down across a kill and a restart, and simulated outages of 2 to 80 hours. A bad address held up nobody else's mail.
- A data folder that's cut short, altered, missing a file, linked, replaced while in use, or opened by a second server. Nothing was lost without a word. A cut just after a kill loses the last changes, and the log says so.
- Accounts: inviting twice, joining while invited, expired invitations, ADMIN_EMAIL set to an address in use, and being demoted or disabled with a screen open.
- On the page: Cancel, Back, reloads, lost replies, a double click, two tabs on one schedule, searches, long text on a phone, and 1,400 random steps as five people.
- 300 volunteers, with 250 new hires starting on one day and 5,000 more later. Alone, no call that I timed took over 0.6 s. With 100 of one intake's calendars open at once, each took under 0.1 s. With 250 open, most took over a second, and the slowest 13 s.
- I didn't try a backup, a full disk, or a relay that needs TLS or a login.

### Bugs
1. **Inviting someone at an address that's already invited renames the first person, and can take away their role.**
   - Input: Noor is a new hire, and hasn't used her invitation. Under People, Cy invites "Omar", with noor@example.com by mistake.
   - Right answer: a refusal or a warning that names Noor. It's refused once she has a password.
   - What happened: it succeeded with no message. Noor is gone from the board, and "Omar" has her job and start date. If she has a buddy, that buddy now sees "Omar" too.
   - Likewise, the admin invites Dee as a coordinator, and then "Omar" at her address, with the role left at member. Her row becomes "Omar, member".
2. **Late mail about a buddy is still sent after the tenth day.**
   - Input: at 23:00 on March 29, Maya's tenth day, the relay goes down for two hours, and Ann steps down.
   - Right answer: no mail on March 30. NOTES.md drops a mail that's no longer true, and nobody can be asked once the tenth day has passed.
   - What happened: Cy was mailed "A new hire needs a buddy" and told to ask someone else, which is refused. Maya was mailed "You have no buddy for now".
   - Likewise, a volunteer who was asked during that outage was mailed "Check the days, and answer here". The page said "You have no requests right now."
3. **The note for a first day loses its line breaks.**
   - Input: in Maya's note, enter "Room 4" and "2 photos" on separate lines.
   - Right answer: two lines on her calendar, as the form shows them.
   - What happened: she reads "Room 4 2 photos". A buddy's hello is run together too.
4. **Searching Volunteers for "On a break" finds nobody.**
   - Input: Bo takes a break. Under Volunteers, search for "On a break", or "break".
   - Right answer: Bo, whose row says that. Searching for "Available" works.
   - What happened: no rows. He's found by "paused", which the page never shows.

### For the owner to decide
1. **Correcting time off cancels confirmed stand-ins, and the new hire isn't told.** Ann is off on March 15 and 16, and Eve has confirmed both. An entry can't be edited, so Ann removes it, which takes one click, and adds March 15 to 17. Eve is mailed twice that she's no longer booked, and is only suggested again. Neither Maya nor Cy is mailed. Each step follows NOTES.md. Should removing warn, or an entry be editable?
2. **Adding a new hire with a colleague's address makes that colleague the new hire, with no warning.** Cy adds "Bo Lin" from April 5, at the address of the volunteer Bo. No invitation is sent, though the form says that one will be. Bo now counts as away until April 5, so his booking for Maya on March 11 ends, and her three gaps have nobody. Removing the new hire doesn't bring the booking back. Should the form ask first, if the address has an account?
3. **A new hire can be "Ready" and unable to sign in.** An invitation lasts a week, and Noor was added five weeks ahead. After eight days, "Forgot your password?" mails her nothing. People says "Invited" whether the link works, has expired or was refused by the relay, and her own screen under New hires says nothing of it.
4. **Mail is given up after three days, and only the log says so.** Ann steps down as the relay goes down for 80 hours, as it might over a long weekend. Neither Maya nor Cy is ever mailed. After 60 hours both are. README.md and NOTES.md give no such limit.
5. **A disabled admin's invitations still work.** Al invites a second address of his as an admin, and is then disabled. He follows the link, and is an admin again. The invitation does show under People.
6. **After day ten, nothing links to a new hire's calendar.** NOTES.md says that it stays open, and it does at /first-days. But on March 30, "My first days" is gone from Maya's menu, and her home page is Buddying.
