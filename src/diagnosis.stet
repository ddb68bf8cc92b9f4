// Finds out whether the pumps' limits are what leaves a field short. That takes a whole second
// plan, so it can take as long as the first.
import ./plan { Plan }
import ./scheduler { schedule }

// What the plan for the same files would be, if no pump had limits.
pub type Diagnosis = kept_without_limits | short_anyway

// Returns none if there's nothing to find out, since no pump has limits or no field is short.
pub fn diagnose(plan: Plan) -> Diagnosis? {
  if not plan.cooperative.has_limits() or plan.first_shortage() is none { return none }
  unlimited = schedule(plan.cooperative.without_limits(), plan.forecast)
  if unlimited.first_shortage() is none { :kept_without_limits } else { :short_anyway }
}
