// Suggests someone for a day on which a new hire's buddy is away.
import time { Date }
import ../share/span { Span }
import ./availability { Availability }

// This prefers whoever has the fewest new hires in `hire_counts`, and then someone who has no new
// hire of their own then. After that it prefers whoever is in on the most of the buddy's
// `days_away`, so that the new hire keeps seeing the same face.
pub fn suggest(
  everyone: [Availability],
  hire_id: Str,
  day: Date,
  days_away: [Date],
  hire_counts: Map<Text, Int>,
) -> Availability? {
  claim if result is some(chosen) { chosen.can_cover(hire_id, day) and everyone.has(chosen) }
  claim (result is none) == every other in everyone { not other.can_cover(hire_id, day) }

  // Nobody is given another new hire while someone who could take them has fewer.
  claim every other in everyone {
    if result is some(chosen) and other.can_cover(hire_id, day) {
      (hire_counts.get(chosen.id) else 0) <= (hire_counts.get(other.id) else 0)
    }
  }

  willing = everyone.filter(other => other.can_cover(hire_id, day))
  willing.min_by(
    other => (
      hire_counts.get(other.id) else 0,
      other.is_busy_during(Span { first: day, last: day }),
      -Int(other.count_in(days_away)),
      other.name,
    )
  )
}
