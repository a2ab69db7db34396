// Budgets, walkers and sightings for the tests of other modules.
import ./budget { Budget, Limit, default_max_period }
import ./picture { Picture }
import ./rule { Rule }
import ./sighting { Sighting }
import ./study { study }
import ./walker { Walker }

// This is more memory than any test fills.
pub const plenty = 1 << 30

pub const roomy_budget = Budget.alone(plenty, default_max_period)
pub const smallest_budget = Budget.alone(budget.min_limit, default_max_period)

// Returns one ant's budget, when this many share the limit.
pub fn share_of(limit: Limit, ants: Int) -> Budget {
  Budget.shared(limit, ants, default_max_period)
}

// Returns a walker that has taken these steps, and has plenty of room for more.
pub fn walked(take rule: Rule, steps: Int) -> Walker {
  var walker = Walker.new(rule, plenty)
  walker.walk_to(steps)
  walker
}

// Returns what a run of the rule finds.
pub fn sighted(
  take rule: Rule,
  steps: Size,
  share: Budget = roomy_budget,
  take picture: Picture? = none,
) -> Sighting {
  Sighting.of(study(rule, steps, share), picture)
}
