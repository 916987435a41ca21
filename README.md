# There on Day One

A buddy picker for hybrid offices, written in Stet. Volunteers enter their office days and time off. A coordinator adds a new hire, sees the buddies ranked by who will actually be in the building, and asks one. Once that buddy accepts, the new hire gets a calendar of their first ten office days, with a suggested stand-in for each day that the buddy is away. That person can confirm the day, which books them, or a coordinator can ask someone. If the days change, the buddy is asked again, and is usually kept on until they answer. A coordinator can close the office for a day, such as a public holiday, which takes it out of everyone's ten. They're told first if that would cost anyone their buddy.

    ADMIN_EMAIL=you@example.com ADMIN_PASSWORD=a-long-password stet run --watch

That needs Node 22.15 or later. Open http://127.0.0.1:8081 and sign in. As the admin you can coordinate, and make others coordinators under People. Volunteers create their own accounts, and you approve them under Volunteers. With no mail settings, codes and invitations are printed in the terminal. Admins can demote or disable each other.

If you invite someone or add a new hire at an address that's already somebody else's, it's refused, and you're told whose it is. That goes by the name, so two people with the same name can't be told apart in this way.

NOTES.md has the rules.

## What's proved and what's tested
    stet prove --thorough
    stet test --thorough --scripts    # this needs Chromium and Python 3

The proofs are about what the server saves and what it replies. **The page, the mail, signing in, the wording of refusals and what today's date is are only tested,** apart from what the last table says. NOTES.md explains *available*, *kept on*, *gap* and *can cover*.

### Days
| Proved | Only tested |
|-|-|
| A volunteer counts as in on exactly their usual days, apart from their time off and any days before their own start | |
| Days off and passes are saved as they're entered, unless they're refused. Changing office days loses neither | That office days and reasons are saved as they're entered, and which entries are refused |
| A plan gives its earliest ten office days, in order, beginning with the start date and leaving out closed days | That the plan which a coordinator enters is the one that's saved |
| Every new hire has ten office days, and the office is open on all of them | |
| A day can be closed exactly if it's today or later, nobody starts on it, and the call names everyone who would lose their buddy. It can be reopened exactly if it's today or later. Doing either twice changes nothing | That no day in the year 9999 can be closed |
| Closing or reopening changes no other closed day, and no plan as it was entered. It can still cost a new hire their buddy, as below | |
| Before closing a day, a coordinator is sent exactly the new hires who would lose their buddy. Closing it then takes theirs, and nobody else's | That the page shows those names, and waits for an answer |
| Coordinators are sent exactly the coming closed days, in order | |

### Buddies
| Proved | Only tested |
|-|-|
| A ranking has every available volunteer once, and nobody else. Nobody absent on day one is above somebody present, and shared days decide next. Each row has the right name and days, and says truly whether they're free | How ties are broken, and the rest of each row |
| No buddy, accepted or kept on, has two new hires whose first ten days overlap. Nobody is their own buddy | |
| Only an available volunteer gets a new request. Nobody becomes a buddy unless they were asked and accepted | That asking, declining and releasing go through, and are refused from a screen that's out of date |
| A buddy who was asked can accept exactly if they've seen the current days, are free, and the tenth day hasn't passed | |
| When an edit, a closing or a reopening changes the ten days, an approved buddy is kept on exactly if the old days weren't over, a day that they last accepted is left, and they're free for the new days | |
| Only someone who said no or stepped down is marked "Declined", and saying no leaves that mark | That asking them again removes it |
| A buddy is sent all of their requests and nobody else's, with the right days, and no email address before they accept | The rest of each request |
| The board has every new hire. Until day one, it says "Ready" exactly if a buddy has accepted and will be there, and warns if the chosen buddy will be away then. A kept-on buddy shows as waiting for an answer | Whether day one has passed, and the board's totals, other statuses and other columns |

### Calendars and stand-ins
| Proved | Only tested |
|-|-|
| A calendar has the new hire's ten days and the closed days between them. It only names a buddy who has accepted or is kept on, and shows them on just the days that they've accepted and are in | Which weeks it draws, and the date in its heading |
| A gap shows whoever is booked, or else whoever was asked, or else someone who can cover it, if anyone can. A day that no buddy has accepted promises nobody, unless someone is booked | Who is suggested, when several people can cover a gap |
| Nobody is booked for two new hires on one day. A calendar calls a stand-in confirmed only if they themselves confirmed that day for that new hire, and are in the office on it | |
| A volunteer can only confirm, or be asked for, a gap that's today or later, that they can cover, and on which they aren't booked for anyone else. Neither replaces a booking | That only the suggested stand-in can confirm. That confirming and asking go through, and are refused from a screen that's out of date |
| Withdrawing and taking back are only for today or later, and withdrawing also passes on the day | That they go through |
| A saved request or booking is shown for just as long as NOTES.md says that it lasts, and the automatic clean-up removes none early | That nothing else removes one, so that a pass or a break ends no booking. That one which has ended never comes back |
| A coordinator's list for a new hire has each coming gap and booking. For an unbooked gap it offers exactly those who could be asked | That the list opens, and the name and status in each row |
| A volunteer is told each coming day on which a calendar names them as the stand-in, and truly whether they're booked, asked or suggested. They're only suggested for a gap that they can cover | That they aren't also told a day for which someone else is suggested, and the list's order |
| Each row on the board truly counts its coming gaps, those that are booked and those with nobody | |

### Access and privacy
| Proved | Only tested |
|-|-|
| Only you can change your schedule, and a member can't change the address that others see | |
| Only a coordinator or an admin can edit new hires, close or reopen the office, ask a buddy or a stand-in, or approve a volunteer | That only they can take back someone else's booking, or read rankings, the board, the list of closed days, and other people's calendars and schedules |
| Only your own list of time off can read your reasons, and adding one saves it in no other table. A reason makes no difference to what anyone else is sent when they open a screen | The same for the People list, and for the reply when someone saves. That no code in src/time_off.stet reads your list and then saves from it. That time off on other days changes nothing that a new hire is sent |
| Nobody can change someone else's name. Inviting someone only sets a role if they're new, and adding a new hire sets none | That another name or role at somebody's address is refused, even at your own, and which names count as the same |
| No name is saved with a line break or another control character, unless that very name was already there | Which characters those are |

### The preview and the mail
| Proved | Only tested |
|-|-|
| If skipping or adding a day in the preview changes the plan, it changes the ten days. What was entered for other days stays | Which days can be clicked, and that the preview draws that plan |
| When new days cost a new hire their buddy, and the old days weren't over, the coordinator who asked is among those to be told | Noticing that the days changed, what the mail says, and that it's sent, or goes to the others in that one's place |
| Mail about a buddy isn't sent if the new hire's tenth day has passed when it's checked, just before each try | The same for a new hire who has been removed, and that it isn't dropped early |

### What the proofs leave out
- They trust Stet's store, and say nothing about a call that panics, as it would if a contact or a buddy went missing. That none does is checked before each change is saved.
- They don't cover data that another release saved. The server checks that for overlaps, double bookings, closed start dates, missing rows and someone who is their own buddy, and won't start if it finds one.
- The proof that a reason makes no difference covers the queries listed in src/privacy.stet. Today that's every query that takes the State, and a new one has to be added by hand.

### The tests
The tests use the page as each kind of person, and cover races, lost replies, late mail, crashes and dates that have passed. src/notices.tests checks who hears that a buddy has dropped out, and that a new hire gets the same words whatever the cause. src/cover_news.tests does the same for stand-ins, and src/closing.tests for closed days. src/addresses.tests tries both forms at addresses that are taken, and src/line_breaks.tests measures notes and hellos in Chromium. src/names.tests starts on src/earlier_data, which an earlier release saved. src/access.tests tries each route as the wrong person, and looks for leaks. src/model.tests compares the server with a plain model over generated steps, and test/large_office.py does that for 300 rankings and calendars from the built server, with a stand-in booked for each gap and then about a hundred days closed, and fails if a query is much slower than the board.

## Reading the code
- src/state.stet has the saved data, src/rules.stet the rules for changing it, and src/access.stet who may see it.
- share/plan.stet, and availability, ranking and stand_in in src/, do the matching, as pure functions.
- src/closing.stet closes and reopens days. That can change a new hire's days without editing their row, so code that watches for new days uses `State.all_hire_changes`.
- src/roster.stet reads the saved rows for them. src/saved_facts.stet says what those rows mean, for the claims alone.
- src/rota.stet works out each day's stand-ins for all the new hires at once, and src/arrangements.stet ends requests and bookings.
- Most other files in src/ export what the screens in site/src/ call. src/scenes.tests has the tests' helpers.
- After changing a saved type, run `stet accept`. After adding a query, list it in src/privacy.stet.

The page uses Stet's look, data table, dialog, menus, toasts, tooltips, avatars and icons. The calendar isn't a data table, since it has no records to sort. Office days are seven checkboxes and not a MultiSelect, so that the whole week shows at once. Current and Finished aren't tabs, since they filter one table. A stand-in is asked from a menu and not a combobox, so that a coordinator sees everyone who could cover without typing. A volunteer's own days are a list, since the new hires on one day share a row and a pass. The closed days are a list too, since they're just dates in one order.

## Putting it online
Stet's pages are experimental, and `stet doc KNOWN.pages` lists their known bugs.

For a hosting service, run `stet release --verify --target x86_64-linux-gnu` and then `stet deploy docker`, which adds a Dockerfile and out/backup. Ship everything in out/, and give it these settings. `stet doc DEPLOY BACKUPS` has the rest.
- HOST=0.0.0.0 serves other machines, and PORT is 8080 by default. HOSTS lists the names that people call it by, separated by commas, such as notes.example.com or a router's nas.lan or nas.fritz.box. The server refuses any other, apart from an address or a local name such as localhost.
- STET_BEHIND_PROXY=https says that a proxy in front of it handles TLS. With no proxy, as on a local network, set it to `none`. Passwords and cookies then travel unencrypted.
- DATA is the folder that it saves in, which has to be on a disk that lasts. After the first start, set DATA_THERE=1, so that it won't start empty if that disk is missing. Back it up with `out/backup --from FOLDER --to NEW_FOLDER`, and never with cp. Whoever can read that folder or a backup can read the reasons for time off, including some that were removed.
- ADMIN_EMAIL and ADMIN_PASSWORD add an admin. Use an address that's yours, since its mail can reset the password. If no admin can sign in, a new address adds another.
- TIME_ZONE is the office's, such as Europe/Berlin, and decides when a day has passed. It's UTC by default.
- SMTP is the mail relay's HOST:PORT, and SMTP_LOGIN is user:password@HOST if it needs a login. MAIL_FROM is the sender's address, and SITE_URL is where a mail's links lead.
