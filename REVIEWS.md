# Reviews

## 2027-01-08, after "Close the office for a day"
Three bugs, and none breaks a rule in SPEC.md. Dates are in 2027. Maya comes in on Mondays, Tuesdays and Thursdays from March 8, so her tenth day is March 29. Her buddy Ann has accepted, and is in on Mondays and Tuesdays.

### What I tried
- On the built server: a stranger and a member on the coordinators' routes, a coordinator against an admin, a repeated call, odd names and addresses, and dates from the year 0 to 9999.
- About 6,400 random changes by four callers at once, including closing and reopening, with four kills and restarts. After each round, plain Python checked the days, rankings, overlaps and bookings, and that stand-ins are told what the calendars say. Nothing was wrong or lost.
- 300 new hires, and 80 volunteers with 200 entries of time off each. The board, a ranking, a calendar, a volunteer's days and closing a day each took under 30 ms.
- On the page: the preview, two coordinators editing one plan, a day closed while a form or a calendar is open, a tab left open for two weeks, and a calendar on a phone.
- I read mail from the log, and didn't try a failing relay or a damaged data folder.

### Bugs
1. **In the preview, a click on a day after the tenth is saved unseen, and can do the opposite of what was meant.**
   - Input: edit Maya. Under "Click a day to skip it, or to add it", Tuesday, March 30 is blank, like any day that she doesn't come in. Click it to add it, and click Saturday, April 3 too. Save, and then close March 29.
   - Right answer: her tenth day is March 30. That's her next office day, as in the ticket's case 1, and nobody chose to skip it. A click should show what it did, or do nothing.
   - What happened: neither click changed the preview, but the plan was saved with March 30 *skipped* and April 3 added. Her tenth day became April 1. Once March 25 was closed too (and the 26th, which isn't hers), her calendar told her to come in on Saturday, April 3. Nothing warned of either.
   - It needs no closed day: to swap her last day, click March 30 and then March 29. Day 10 is April 1.
2. **A tie between stand-ins doesn't go by name, if a name begins with a small or an accented letter.**
   - Input: approve "Zoe", "Émile" and "bo", who are each in on Thursdays alone. Open Maya's calendar.
   - Right answer: bo on March 11, 18 and 25. NOTES.md breaks the last tie "by name", and Maya's ranking has them as bo, Émile, Zoe.
   - What happened: Zoe is suggested on all three.
3. **The refusal for an address that's already a new hire's can name the wrong person.**
   - Input: Noor is a new hire, and hasn't used her invitation. Add "Omar", with noor@example.com by mistake.
   - Right answer: a refusal that names Noor, whose address it is.
   - What happened: "Omar is already a new hire." He isn't one, so a coordinator who believes it leaves him without a buddy. Nothing is saved.

### For the owner to decide
1. **Closing a day can take a new hire's buddy away, and no coordinator is told.** This is the open question in NOTES.md. Ann has also accepted Noor, from March 30. Cy closes March 11, which just succeeds. Maya is mailed that she has no buddy. Ann is mailed "Can you be a buddy?", and is refused if she accepts. The board says "Buddy is taken", but no coordinator is mailed. After reopening, Maya still has no buddy until Ann accepts again. Should closing first name those who would lose theirs?
2. **Closing a day takes a buddy who will miss day one out of "Need your attention".** Ann takes March 8 off, so Maya's status is "Buddy is away on day one". Cy closes March 15. It's now "Waiting for an answer", which that total leaves out, and only the row's small warning is left.
3. **Closing several days mails the buddy once for each, and never the new hire.** Closing March 15, 16 and 18 sent Ann "Can you be a buddy?" three times, with no word of a closed day. Maya, who may have noted her days, was sent nothing.
4. **Does a day that someone passed on count as one that they "cover"?** Bo and Eve are in on Thursdays, and Bo passes on March 18 and 25. He's still preferred for March 11, though Eve can cover all three, so Maya gets two faces. If he takes those days off instead, Eve gets all three. NOTES.md reads as if a pass should count, but src/cover.tests expects today's answer.
5. **A coordinator can't open a calendar until it has a buddy or a booking.** So in the ticket's case 1, only Maya and Noor see "Office closed". NOTES.md says that a coordinator sees every calendar.
6. **A reason for time off is still in the data folder after it's removed,** as plain text. README.md warns of that, but the form says "only you can see". It wasn't in the log.
