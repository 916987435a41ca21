# There on Day One

A buddy picker for hybrid offices, written in Stet. Volunteers enter their office days and time off. A coordinator adds a new hire, sees the buddies ranked by who will actually be in the building, and asks one. Once that buddy accepts, the new hire gets a calendar of their first ten office days, with a suggested stand-in for each day that the buddy is away.

    ADMIN_EMAIL=you@example.com ADMIN_PASSWORD=a-long-password stet run --watch

That needs Node 22.15 or later. Open http://127.0.0.1:8081 and sign in. As the admin you can coordinate, and make others coordinators under People. Volunteers create their own accounts, and you approve them under Buddies. With no mail settings, codes and invitations are printed in the terminal. Admins can demote or disable each other.

NOTES.md has the rules, and the open questions.

## What's proved and what's tested
    stet prove --thorough
    stet test --thorough --scripts    # the scripts need Chromium and Python 3

| Proved | Only tested |
|-|-|
| A ranking has everyone that it's given. Nobody absent on day one is above somebody present, and shared days decide next | Gathering the volunteers and their schedules, counting the shared days, and showing the order |
| Nobody counts as present during their time off | That they do on their other usual days, and only on those |
| A plan gives ten office days, beginning with the start date | That those are the earliest ten, in order |
| No change gives a buddy two new hires whose first ten days overlap, or makes someone their own buddy | Finding where each stretch of ten days begins and ends, and that a buddy who is free can accept |
| Nobody becomes a buddy unless they were asked and accepted, or stays one if the days change | Refusing an answer from a screen that's out of date |
| Only you can change your schedule. Only a coordinator or an admin can edit new hires, ask a buddy or approve a volunteer | Who may see new hires, calendars and schedules |
| A saved reason for time off can only be read on behalf of the person who gave it | That no reply to anyone else depends on it, and that a new hire can't tell time off from a day at home |
| A stand-in is in on that day and hasn't passed on it, and one is chosen if any candidate is like that | Finding the candidates and the days that need one, and who is preferred |

Nothing about the page or the mail is proved. The tests use the page as each kind of person, and cover races, lost replies, crashes and dates that have passed. test/large_office.py compares 300 rankings and calendars from the built server with a plain model.

## Reading the code
- src/state.stet has the saved data, src/rules.stet the rules for changing it, and src/access.stet who may see it.
- share/plan.stet, and availability, ranking and stand_in in src/, do the matching, as pure functions.
- Most other files in src/ export what the screens in site/src/ call. src/scenes.tests has the tests' helpers.
- After changing a saved type, run `stet accept`.

The page uses Stet's look, data table, dialog, menus, toasts, tooltips, avatars and icons. The calendar isn't a data table, since it has no records to sort. Office days are seven checkboxes and not a MultiSelect, so that the whole week shows at once. Current and Finished aren't tabs, since they filter one table.

## Putting it online
Stet's pages are experimental, and `stet doc KNOWN.pages` lists their known bugs.

For a hosting service, run `stet release --verify --target x86_64-linux-gnu` and then `stet deploy docker`, which adds a Dockerfile and out/backup. Ship everything in out/, and give it these settings. `stet doc DEPLOY BACKUPS` has the rest.
- HOST=0.0.0.0 serves other machines, and PORT is 8080 by default. HOSTS lists the names that people call it by, separated by commas, such as notes.example.com or a router's nas.lan or nas.fritz.box. The server refuses any other, apart from an address or a local name such as localhost.
- STET_BEHIND_PROXY=https says that a proxy in front of it handles TLS. With no proxy, as on a local network, set it to `none`. Passwords and cookies then travel unencrypted.
- DATA is the folder that it saves in, which has to be on a disk that lasts. After the first start, set DATA_THERE=1, so that it won't start empty if that disk is missing. Back it up with `out/backup --from FOLDER --to NEW_FOLDER`, and never with cp.
- ADMIN_EMAIL and ADMIN_PASSWORD add an admin. Use an address that's yours, since its mail can reset the password. If no admin can sign in, a new address adds another.
- TIME_ZONE is the office's, such as Europe/Berlin, and decides when a day has passed. It's UTC by default.
- SMTP is the mail relay's HOST:PORT, and SMTP_LOGIN is user:password@HOST if it needs a login. MAIL_FROM is the sender's address, and SITE_URL is where a mail's links lead.
