# Notes

## Open questions
- **When do two people's "first ten days" overlap?** We compare the whole stretch from each one's first office day to their tenth. So someone who comes in on Mondays and someone who comes in on Tuesdays of the same weeks overlap, though they share no date. That's the stricter reading.
- **May a coordinator see why a buddy is away?** The brief only hides it from new hires. We hide it from everyone, since matching doesn't need it.
- **Is there more than one building?** We assume one office, in one time zone.

## Rules that always hold
1. A buddy who is absent on the first day never ranks above one who is present.
2. Among those who are alike in that, one who shares fewer of the first ten office days never ranks above one who shares more.
3. Nobody is the buddy of two new hires whose first ten days overlap.
4. Nobody becomes a buddy unless a coordinator asked them and they accepted those very days.
5. Nobody is their own buddy.
6. Only the person who is away can see why.
7. A suggested stand-in is in the office on that day, and there is one whenever anyone is available.
8. Only you can change your office days and your time off.
9. Only a coordinator can add, change or remove a new hire, or approve a volunteer.

### Who may see and do what
| Who | Sees | Does |
|-|-|-|
| Anyone who has joined | Their own schedule | Volunteers, by entering their office days and time off |
| An approved volunteer | Also the new hires that they've been asked to take or have accepted, and the days on which they're the suggested stand-in | Accepts, declines or steps down, and passes on a stand-in day |
| A new hire | Their own ten days, their buddy once that's accepted, whether the buddy is in on each day, and the stand-ins | |
| A coordinator | Every new hire, ranking and calendar, and each volunteer's office days and dates off | Adds new hires, asks buddies, approves volunteers, and invites or disables members |
| An admin | The same as a coordinator | Also gives roles |

## Other rules
- The start date is always the first of the ten office days, whatever its weekday.
- A new hire sees "away" both for time off and for a day that their buddy doesn't usually come in.
