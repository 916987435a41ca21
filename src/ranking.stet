// Puts buddies in order for one new hire.
import extra/text_order
import ../share/closed_days { ClosedDays }
import ../share/plan { Plan }
import ./availability { Availability }

// The best come first. A tie goes to whoever is free, and then to whoever has had fewer new hires.
pub fn rank(buddies: [Availability], plan: Plan, closed: ClosedDays) -> List<Availability> {
  claim is_permutation(result, buddies)
  claim every below in 0..result.size {
    every above in 0..below { may_rank_above(result[above], result[below], plan, closed) }
  }

  (days, span) = (plan.days(closed), plan.span(closed))
  buddies.sorted_by(
    buddy => (
      not buddy.is_in(plan.start),
      -Int(buddy.count_in(days)),
      buddy.is_busy_during(span),
      buddy.commitments.size,
      text_order.sort_key(buddy.name),
    )
  )
}

spec fn may_rank_above(
  upper: Availability,
  lower: Availability,
  plan: Plan,
  closed: ClosedDays,
) -> Bool {
  if upper.is_in(plan.start) == lower.is_in(plan.start) {
    plan.days(closed).count(day => upper.is_in(day))
      >= plan.days(closed).count(day => lower.is_in(day))
  } else {
    upper.is_in(plan.start)
  }
}
