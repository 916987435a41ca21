# There on Day One

A buddy picker for hybrid offices, written in Stet. Volunteers enter their office days and time off. A coordinator adds a new hire, sees the buddies ranked by who will actually be in the building, and asks one. Once that buddy accepts, the new hire gets a calendar of their first ten office days, with a suggested stand-in for each day that the buddy is away. That person can confirm the day, which books them, or a coordinator can ask someone. If the days change, the buddy is asked again, and is usually kept on until they answer. A coordinator can close the office for a day, such as a public holiday, which takes it out of everyone's ten.

    ADMIN_EMAIL=you@example.com ADMIN_PASSWORD=a-long-password stet run --watch

That needs Node 22.15 or later. Open http://127.0.0.1:8081 and sign in. As the admin you can coordinate, and make others coordinators under People. Volunteers create their own accounts, and you approve them under Volunteers. With no mail settings, codes and invitations are printed in the terminal. Admins can demote or disable each other.

NOTES.md has the rules.

## What's proved and what's tested
    stet prove --thorough
    stet test --thorough --scripts    # the scripts need Chromium and Python 3

Most proofs run from the saved rows to the server's reply.

| Proved | Only tested |
|-|-|
| A volunteer counts as in on exactly their usual days, apart from their time off and any days before their own start | |
| Every plan gives its earliest ten office days, in order, beginning with the start date and leaving out closed days | That the plan which a coordinator enters is the one that's saved, and the form's preview |
| In the saved rows, every new hire has ten office days, and the office is open on all of them | The message that refuses a closed start date |
| A day can be closed exactly if it's today or later and nobody starts on it, and reopened exactly if it's today or later. Neither changes another day or anyone's plan, and doing either twice changes nothing. Coordinators are sent exactly the coming closed days, in order | That a refusal names everyone who starts then, and that the year 9999 is refused |
| A ranking has every available volunteer once, and nobody else. Nobody absent on day one is above somebody present, and shared days decide next. Each row has the right name and days, and says truly whether they're free | How ties are broken, and the rest of each row |
| In the saved rows, no buddy, accepted or kept on, ever has two new hires whose first ten days overlap, and nobody is their own buddy | |
| A buddy who was asked can accept exactly when they've seen the current days, are free, and the tenth day hasn't passed. Only an available volunteer gets a new request, whether from the ranking or by new days for a new hire who had finished | What today's date is, and that asking, declining and releasing go through |
| Nobody becomes a buddy unless they were asked and accepted. When a coordinator changes the days, by an edit or by closing or reopening one, an approved buddy is kept on exactly if the old days weren't over, a day that they last accepted is left, and they're free | Refusing a coordinator's choice from a screen that's out of date |
| Only someone who said no or stepped down is marked "Declined" in a ranking, and saying no leaves that mark | That asking them again removes it |
| No name is saved with a line break or another control character, unless that very name was already there | Which characters those are, the message that refuses them, and that mail shows a saved one as a space |
| A calendar has the new hire's ten days and the closed days between them, and only names a buddy who has accepted or is kept on. A day shows its booked stand-in, if it has one. Otherwise a day that no buddy has accepted promises nobody, and the others show the buddy if they're in. A gap suggests someone who can cover it whenever somebody can, and that's whoever was asked, if anyone was | The order of the turns, how many new hires each volunteer has so far, and who is preferred |
| In the saved rows, nobody is ever booked for two new hires on one day. A calendar calls a stand-in confirmed only if they themselves confirmed that day for that new hire, and are in the office on it | |
| A volunteer can only confirm, or be asked for, a gap that's today or later, that they can cover, and on which they aren't booked for anyone else. Neither replaces a booking, and only a coordinator can ask. Withdrawing and taking back are only for today or later, and withdrawing also passes | That only the suggested stand-in can confirm, that each of these goes through when it should, and refusing a screen that's out of date |
| A saved request or booking is shown for just as long as NOTES.md says that it lasts, and the tidying after each change removes none before then. So a pass or a break ends no booking | That the tidying finds every one that has ended, so that none comes back when the cause is undone |
| A coordinator is shown each coming gap and booking. For an unbooked gap they're offered everyone who could be asked, and nobody else | The names and the status in each row |
| A volunteer is told each coming day on which a calendar names them as the stand-in, and truly whether they're booked, asked or suggested. They're only suggested for a gap that they can cover | That they aren't also told a day for which someone else was preferred, and the list's order |
| A buddy is sent all of their requests and nobody else's, with the right days, and no email address before they accept | The rest of each request |
| The board has every new hire. Until day one, one whose buddy has accepted is ready if the buddy will be there, and flagged if not. One whose buddy is kept on is waiting for an answer, and a row warns exactly if a buddy who has yet to answer will be away then. Each row truly counts its coming gaps, those that are booked and those with nobody | Its totals, and its other statuses and columns, including the count of days that says whether day one has passed |
| Office days, time off and passes are saved as they're entered, unless they're refused. Changing office days loses no time off | Which entries are refused |
| Only you can change your schedule, and a member can't change the address that others see. Only a coordinator or an admin can edit new hires, close or reopen the office, ask a buddy or approve a volunteer | Signing in, and that only coordinators and admins can read rankings, the board, the list of closed days, and other people's calendars and schedules |
| Adding time off saves its reason in no other table, and only its owner's list of time off can look inside a saved one. Only the exports in src/time_off.stet can call that list, and never from inside a change. A reason makes no difference to a query's reply or refusal to anyone else. That last covers the queries in src/privacy.stet, which today are all that take the State | That a reason makes no difference to the People list, or to a mutation's reply. That none of those exports reads the list by hand first, and saves from it afterward. That time off which changes none of a new hire's days changes nothing that they're sent |

The proofs trust Stet's store, and say nothing about a call that panics, as on a missing contact. That no contact or buddy goes missing isn't proved, but is checked before each change is saved. So are the other rules in src/rules.stet, and no change may skip their proof. Rows that another release saved aren't proved: the server checks them for overlaps, double bookings, closed start dates, missing rows and someone who is their own buddy, and won't start if it finds one.

Nothing about the page or the mail is proved. The tests use the page as each kind of person, and cover races, lost replies, late mail, crashes and dates that have passed. src/notices.tests checks who hears that a buddy has dropped out, and that a new hire gets the same words whatever the cause. src/cover_news.tests does the same for stand-ins, and src/closing.tests for closed days. src/names.tests starts on src/earlier_data, which an earlier release saved. src/access.tests tries each route as the wrong person, and looks for leaks. src/model.tests compares the server with a plain model over generated steps, and test/large_office.py does that for 300 rankings and calendars from the built server, with a stand-in booked for each gap and then about a hundred days closed, and fails if a query is much slower than the board.

## Reading the code
- src/state.stet has the saved data, src/rules.stet the rules for changing it, and src/access.stet who may see it.
- share/plan.stet, and availability, ranking and stand_in in src/, do the matching, as pure functions.
- src/closing.stet closes and reopens days. That can change a new hire's days without editing their row, so code that watches for new days uses `State.all_hire_changes`.
- src/roster.stet reads the saved rows for them. src/saved_facts.stet says what those rows mean, for the claims alone.
- src/rota.stet works out each day's stand-ins for all the new hires at once, and src/arrangements.stet ends requests and bookings.
- Most other files in src/ export what the screens in site/src/ call. src/scenes.tests has the tests' helpers.
- After changing a saved type, run `stet accept`. After adding a query, list it in src/privacy.stet.

The page uses Stet's look, data table, dialog, menus, toasts, tooltips, avatars and icons. The calendar isn't a data table, since it has no records to sort. Office days are seven checkboxes and not a MultiSelect, so that the whole week shows at once. Current and Finished aren't tabs, since they filter one table. A stand-in is asked from a menu and not a combobox, so that a coordinator sees everyone who could cover without typing. A volunteer's own days are a list, since the new hires on one day share a row and a pass. The closed days are a list too, since they're just dates in one order.

## Putting it online
Stet's pages are experimental, and `stet doc KNOWN.pages` lists their known bugs.

For a hosting service, run `stet release --verify --target x86_64-linux-gnu` and then `stet deploy docker`, which adds a Dockerfile and out/backup. Ship everything in out/, and give it these settings. `stet doc DEPLOY BACKUPS` has the rest.
- HOST=0.0.0.0 serves other machines, and PORT is 8080 by default. HOSTS lists the names that people call it by, separated by commas, such as notes.example.com or a router's nas.lan or nas.fritz.box. The server refuses any other, apart from an address or a local name such as localhost.
- STET_BEHIND_PROXY=https says that a proxy in front of it handles TLS. With no proxy, as on a local network, set it to `none`. Passwords and cookies then travel unencrypted.
- DATA is the folder that it saves in, which has to be on a disk that lasts. After the first start, set DATA_THERE=1, so that it won't start empty if that disk is missing. Back it up with `out/backup --from FOLDER --to NEW_FOLDER`, and never with cp. Whoever can read that folder or a backup can read the reasons for time off, including some that were removed.
- ADMIN_EMAIL and ADMIN_PASSWORD add an admin. Use an address that's yours, since its mail can reset the password. If no admin can sign in, a new address adds another.
- TIME_ZONE is the office's, such as Europe/Berlin, and decides when a day has passed. It's UTC by default.
- SMTP is the mail relay's HOST:PORT, and SMTP_LOGIN is user:password@HOST if it needs a login. MAIL_FROM is the sender's address, and SITE_URL is where a mail's links lead.
