// Looks for narrower roles that many of a broad role's jobs could share.
//
// Each action that a new role has lets it serve more jobs, and saves less on every one. Finding the
// best is NP-hard, so this starts with all that the jobs need, keeps taking out the action that
// does least for its risk, and picks the role along the way that saves most.
import ./catalog { Ratings, rating_of }

const max_depth = 4  // That finds up to 15 roles, and each level goes through the jobs once more.

// `count` jobs were each given `excess` in order to have these actions.
pub data Demand { actions: List<Text>, excess: Int, count: Int }

// A role of these actions would avoid at least `saving`.
pub data Narrower { actions: List<Text>, saving: Int }

// A demand whose actions are numbered. `risk` is theirs, and `given` has the excess too.
data Need { actions: List<Size>, risk: Int, given: Int, count: Int }

pub fn narrower_roles(demands: [Demand], ratings: Ratings) -> List<Narrower> {
  var numbers = Map<Text, Size>(), risks = List<Int>()
  needs = demands.map(demand => {
    actions = demand.actions.map(action => {
      number = numbers.get_or_insert(action, risks.size)
      if number == risks.size { risks.push(rating_of(ratings, action)) }
      number
    })

    risk = actions.sum(action => risks[action])
    Need { actions, risk, given: risk + demand.excess, count: demand.count }
  })

  names = numbers.keys()
  shared_roles(needs, risks, Int.max_value(), max_depth).map(((actions, saving)) => Narrower {
    actions: actions.map(action => names[action]).sorted(),
    saving,
  })
}

// Finds a role whose risk is under `ceiling`. Then it looks for others, both for the jobs that it
// leaves out, and within it, since the role that saves most often joins several systems.
// allow(deep-input): it goes no deeper than `max_depth`.
fn shared_roles(needs: [Need], risks: [Int], ceiling: Int, depth: Int) -> List<(List<Size>, Int)> {
  decreases depth

  if depth <= 0 { return [] }
  (one, other) = (trim(needs, risks, ceiling, :each_action), trim(needs, risks, ceiling, :shared))
  best = if other.saving > one.saving { other } else { one }
  if best.saving == 0 { return [] }

  var served = List<Need>(), left_out = List<Need>(), actions = Set<Size>()
  for at, need in needs {
    if best.left_out.has(at) {
      left_out.push(need)
    } else {
      served.push(need)
      actions.extend(need.actions)
    }
  }

  risk = actions.keys().sum(action => risks[action])
  [(actions.keys(), served.sum(need => (need.given - risk) * need.count))]
    + shared_roles(left_out, risks, ceiling, depth - 1)
    + shared_roles(served, risks, risk, depth - 1)
}

// How a job is credited to its actions. Crediting each in full favors systems whose jobs are large,
// and sharing it out by risk undervalues a harmless action beside a risky one. So both are tried.
type Credit = each_action | shared

fn Need.credit_per_risk(self, action_risk: Int, credit: Credit) -> F64 {
  F64(@count) / F64(if credit is :shared { @risk } else { action_risk })
}

// `left_out` has the positions of the needs that the role doesn't serve.
data Trimmed { saving: Int, left_out: Set<Size> }

fn trim(needs: [Need], risks: [Int], ceiling: Int, credit: Credit) -> Trimmed {
  // By action: the needs that have it, how many of those are still served, and their credit.
  var users = List.filled(risks.size, List<Size>()), worth = List.filled(risks.size, 0.0)
  for at, need in needs {
    for action in need.actions {
      users[action].push(at)
      worth[action] += need.credit_per_risk(risks[action], credit)
    }
  }

  var served: List<Int> = users.map(all => all.size)
  var role = List.filled_by(risks.size, action => action).filter(action => served[action] > 0)
  var given = needs.sum(need => min(need.given, ceiling) * need.count)
  var count = needs.sum(need => need.count)
  var left_out = Set<Size>(), best_saving = 0, left_out_at_best = 0
  while role.min_by(action => worth[action]) is some(weakest) {
    saving = given - count * role.sum(action => risks[action])
    if saving > best_saving {
      best_saving = saving
      left_out_at_best = left_out.size
    }

    for at in users[weakest] {
      if left_out.has(at) { continue }
      left_out.add(at)
      need = needs[at]
      given -= min(need.given, ceiling) * need.count
      count -= need.count
      for action in need.actions {
        served[action] -= 1
        worth[action] -= need.credit_per_risk(risks[action], credit)
      }
    }

    role.retain(action => served[action] > 0)
  }

  Trimmed { saving: best_saving, left_out: Set.of(left_out.keys().first_items(left_out_at_best)) }
}
