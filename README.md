# There on Day One

This is a web app for hybrid offices, written in Stet. It matches each new hire with a buddy who will actually be in the building during their first ten office days.

Volunteers enter their usual office days and their time off. A coordinator adds a new hire, sees the volunteers ranked by who will be there, and asks one. Once that buddy accepts, the new hire gets a calendar, with a suggested stand-in for each day that the buddy is away. A stand-in can confirm the day, which books them, and a coordinator can close the office for a day such as a public holiday.

## Try it
You need Stet, and Node 22.15 or later. Start the app from this folder:

    ADMIN_EMAIL=you@example.com ADMIN_PASSWORD=a-long-password stet run

Once it says that it's listening, open http://127.0.0.1:8080. Mail is printed in the terminal, and isn't sent. You'll play four people, so sign out after each step, from the menu under your name.

1. **Ann volunteers.** Press "Create an account", and enter ann@example.com, the name Ann and the password a-long-password. Press Join, enter the code from the terminal, and press Join again. Under "My schedule", choose Mon and Tue, and press Volunteer.
2. **Bo volunteers.** Do the same for Bo, at bo@example.com, and choose only Thu.
3. **You approve them, and add Maya.** Sign in as you@example.com. You're the admin, who can do all that a coordinator can. Under Volunteers, press Approve for Ann and for Bo. Under "New hires", press "Add a new hire", and enter Maya and maya@example.com. Make next Monday her start date, choose Mon, Tue and Thu, and press "Add and find a buddy". Ann ranks first, since she's in on day one, so press Ask in her row.
4. **Ann accepts.** Sign in as Ann, and press Accept.
5. **Maya sees her calendar.** Find her invitation in the terminal, and open its link. Set a password, and sign in as maya@example.com. Her calendar shows Ann on seven days, and suggests Bo for the three Thursdays.

To add coordinators, invite them under People. NOTES.md has all of the rules.

## Limits
- Mail that can't be sent is given up after three days, and only the log says so.
- An invitation lasts a week, and the board can say "Ready" of someone whose link has expired. You can invite them again under People.
- A disabled admin's invitations still work, so check People afterward.
- The last tie between stand-ins goes by code point, so "Zoe" is before "bo" and "Émile".
- Searching Volunteers for "On a break" finds nobody, but "paused" does.

## What's proved, and what's only tested
Stet's prover checks the claims in the code for every input. They're about what the server saves and what it replies. **The page, signing in, the wording of refusals and what today's date is are only tested, and so is nearly all of the mail.** Here are the main results, and the claims have the details.

**Days.** It's proved that every new hire has ten office days, which are the earliest that their plan gives and are never closed. It's also proved that a volunteer counts as in on just their usual days, apart from their time off and any days before their own start. That a plan and office days are saved as they were entered is only tested.

**The ranking.** It's proved that a ranking has each approved volunteer once, apart from those on a break and the new hire themselves. Nobody who is absent on day one is above somebody present, and shared days decide next. How ties are broken is only tested.

**Buddies.** These are proved:
- Nobody becomes a buddy unless a coordinator asked them and they accepted, and nobody is their own buddy.
- No buddy has two new hires whose first ten days overlap.
- A buddy who was asked can accept exactly if they've seen the current days, they're free, and the tenth day hasn't passed.
- When the ten days change, an approved buddy stays on while they're asked again exactly if the old days weren't over, a day that they last accepted is left, and they're free for the new days.
- Before closing a day, a coordinator is sent exactly the new hires who would lose their buddy. Closing it then takes theirs, and nobody else's.
- Until day one, the board says "Ready" exactly if a buddy has accepted and will be there.

That asking, declining and releasing go through is only tested. So are whether day one has passed, and the board's totals and other statuses.

**Calendars and stand-ins.** These are proved:
- A calendar has the new hire's ten days, and shows their buddy on just those that the buddy has accepted and is in for.
- If the buddy is away on a day that they accepted, it shows a stand-in who is in the office, whenever an approved volunteer is in who isn't on a break, hasn't passed on that day and isn't the new hire.
- A stand-in is only called confirmed if they confirmed that day for that new hire themselves, and nobody is booked for two new hires on one day.

Which of several people is suggested is only tested. So is that only the suggested person can confirm, and that a booking which has ended never comes back.

**Access and privacy.** It's proved that only you can change your schedule or your name. Only a coordinator or an admin can edit new hires, close or reopen the office, ask a buddy or a stand-in, or approve a volunteer. That only they can read the board, the rankings and other people's calendars and schedules is only tested.

It's proved that your reason for time off makes no difference to what anyone else is sent when they open a screen. That covers the queries listed in src/privacy.stet. The same is only tested for the People list, and for the reply when someone saves.

**Mail.** It's proved that when new days cost a new hire their buddy, and the old days weren't over, the coordinator who asked is among those to be told. It's also proved that mail about a buddy isn't sent if the tenth day has passed when it's checked, as long as it has the id of a new hire who hasn't been removed. The rest is only tested, including noticing that the days changed, who else is mailed, what they're told and that it's sent.

The proofs trust Stet's store, and say nothing about a call that panics. Nor do they cover data that another release saved. The server checks that for overlaps, double bookings, closed start dates, missing rows and someone who is their own buddy, and won't start if it finds one.

## Putting it online
Stet's pages are experimental.

For a hosting service, run `stet release --verify --target x86_64-linux-gnu` and then `stet deploy docker`, which adds a Dockerfile and out/backup. Ship everything in out/, and give it these settings. `stet doc DEPLOY BACKUPS` has the rest.
- HOST=0.0.0.0 serves other machines, and PORT is 8080 by default. HOSTS lists the names that people call it by, separated by commas, such as notes.example.com or a router's nas.lan or nas.fritz.box. The server refuses any other, apart from an address or a local name such as localhost.
- STET_BEHIND_PROXY=https says that a proxy in front of it handles TLS. With no proxy, as on a local network, set it to `none`. Passwords and cookies then travel unencrypted.
- DATA is the folder that it saves in, which has to be on a disk that lasts. After the first start, set DATA_THERE=1, so that it won't start empty if that disk is missing. Back it up with `out/backup --from FOLDER --to NEW_FOLDER`, and never with cp. Whoever can read that folder or a backup can read the reasons for time off, including some that were removed.
- ADMIN_EMAIL and ADMIN_PASSWORD add an admin. Use an address that's yours, since its mail can reset the password. If no admin can sign in, a new address adds another.
- TIME_ZONE is the office's, such as Europe/Berlin, and decides when a day has passed. It's UTC by default.
- SMTP is the mail relay's HOST:PORT, and SMTP_LOGIN is user:password@HOST if it needs a login. MAIL_FROM is the sender's address, and SITE_URL is where a mail's links lead.

## Working on the code
    stet prove --thorough
    stet test --thorough --scripts    # this needs Chromium and Python 3

- The page is in site/, the server is in src/, and both use share/. Most files in src/ export what a screen calls.
- state.stet has the saved data, rules.stet the rules for changing it, and access.stet who may see it. saved_facts.stet says what the rows mean, for the claims alone.
- roster.stet reads the rows for the matching, which is in ranking.stet, stand_in.stet and rota.stet. kept_on.stet says what new days do to a buddy, and arrangements.stet when a stand-in's request or booking ends.
- buddy_news.stet and cover_news.stet say who is mailed what, and notices.stet queues and sends it.
- Closing a day can change a new hire's days without editing their row, so code that watches for new days uses `State.all_hire_changes`.
- `stet run --watch` follows your edits, and serves the page on port 8081. Change the port in a mailed link to match.
- After changing a saved type, run `stet accept`. After adding a query, list it in privacy.stet.

Most tests are scenes, which run the real server and page as each kind of person, with races, late mail and crashes. A rule's tests are beside its code. They start from an office in offices.tests, take the steps in scenes.tests, and read mail with mailbox.tests. Starting the server and signing in are in Stet's own main.tests, account.tests and people.tests. model.tests compares the server with a plain model, and test/large_office.py checks the built server's answers and speed with 300 new hires.

The page uses Stet's look, data table, dialog, menus, toasts, tooltips, avatars and icons. The calendar and the closed days aren't data tables, since they have nothing to sort, and nor are a stand-in's days, since the new hires on one day share a row. Office days are checkboxes and not a MultiSelect, so that the whole week shows. Current and Finished aren't tabs, since they filter one table. A stand-in is asked from a menu and not a combobox, so that everyone who could cover shows without typing.
