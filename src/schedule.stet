// A volunteer's own schedule.
import calls { Edit }
import server/backend { User }
import ./access
import ./pool
import ./state { State, Volunteer }

pub type Profile = state.Profile

export query profile(user: User, db: State) -> Profile? { access.own_profile(db, user) }

export query standing(user: User, db: State) -> pool.Standing? {
  pool.standing(db, user.id, try access.own_profile(db, user))
}

// Saving a profile for the first time is how someone volunteers.
export mutation save_profile(user: User, edit db: State, change: Edit<Profile?>) -> Profile? {
  claim if succeeds {
    result is not none and db.volunteers.row(user.id)?.profile == result
  }

  // Changing your office days never loses your time off, or the days that you've passed on.
  claim if succeeds and (old db).volunteers.row(user.id) is some(was) {
    db.volunteers.row(user.id) is some(now)
      and now.absences == was.absences
      and now.passes == was.passes
  }

  edited = change.over(access.own_profile(db, user))
    else fail calls.invalid("Choose at least one office day.")
  is_known = db.volunteers.update(user.id, volunteer => { volunteer.profile = edited })
  if not is_known { db.volunteers.insert(user.id, Volunteer { profile: edited }) }
  edited
}
