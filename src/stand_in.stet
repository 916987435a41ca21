// Suggests someone for a day on which a new hire's buddy is away.
import time { Date }
import ../share/span { Span }
import ./availability { Availability }

// This prefers someone who has no new hire of their own then. After that it prefers whoever is in
// on the most of the buddy's `days_away`, so that the new hire keeps seeing the same face.
pub fn suggest(others: [Availability], day: Date, days_away: [Date]) -> Availability? {
  claim if result is some(chosen) {
    chosen.is_in(day) and not chosen.passes.has(day) and others.has(chosen)
  }

  claim (result is none) == every other in others { not other.is_in(day) or other.passes.has(day) }

  willing = others.filter(other => other.is_in(day) and not other.passes.has(day))
  willing.min_by(
    other => (
      other.is_busy_during(Span { first: day, last: day }),
      -Int(other.count_in(days_away)),
      other.name,
    )
  )
}
