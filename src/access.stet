// Who may see and do what. Queries and mutations get their rows from these functions, and don't
// test the user themselves. An export that takes `Staff` is only for coordinators and admins.
import server/backend { User }
import ./state { Profile, State }

// This is none until the user has volunteered.
pub fn own_profile(db: State, user: User) -> Profile? { db.volunteers.get(user.id)?.profile }
