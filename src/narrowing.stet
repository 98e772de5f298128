// Cuts a broad role down to the narrower ones that its jobs could share: one for all of the jobs,
// and others for just some of them.
import ./catalog { Ratings, rating_of }

const max_depth = 4  // That finds up to 15 roles, and each level goes through the swaps once more.

// In each of `count` elevations, a new role that allows all of `must_allow` could replace `roles`,
// and so avoid `excess`.
pub data Swap { roles: List<Text>, must_allow: List<Text>, excess: Int, count: Int }

// A new role that may be worth adding. Its actions are sorted, and `promise` is an estimate of the
// excess that it would avoid.
pub data Idea { actions: List<Text>, promise: Int }

// Returns the one role that would make all of these swaps. It's promised all of their excess.
pub fn cut_for_all(swaps: [read Swap]) -> Idea {
  var actions = Set<Text>()
  for swap in swaps { actions.extend(swap.must_allow) }
  Idea { actions: actions.keys().sorted(), promise: swaps.sum(swap => swap.excess * swap.count) }
}

// Returns roles that would each make only some of these swaps, since one odd job can make a role
// for all of them as risky as what it would replace. Each saves at least what it's promised.
//
// Each action that a role has lets it make more swaps, and saves less on every one. Finding the
// best is NP-hard, so this starts with all that the swaps have to allow, keeps taking out the
// action that does least for its risk, and picks the role along the way that saves most.
pub fn cuts_for_some(swaps: [read Swap], ratings: Ratings) -> List<Idea> {
  Cutter(swaps, ratings).search(List.filled_by(swaps.size, at => at), Int.max_value(), max_depth)
}

// The swaps and their actions, by number.
type Cutter {
  swaps: [read Swap],

  // By action.
  names: List<Text>,
  risks: List<Int>,

  // By swap.
  actions_in: List<List<Size>>,
  needed_risks: List<Int>,
}

fn Cutter.new(swaps: [read Swap], ratings: Ratings) -> Cutter {
  var numbers = Map<Text, Size>(), risks = List<Int>()
  actions_in = swaps.map(swap => swap.must_allow.map(action => {
    number = numbers.get_or_insert(action, risks.size)
    if number == risks.size { risks.push(rating_of(ratings, action)) }
    number
  }))

  needed_risks = actions_in.map(actions => actions.sum(action => risks[action]))
  Cutter { swaps, names: numbers.keys(), risks, actions_in, needed_risks }
}

// The risk that each of this swap's elevations was given, needed or not.
fn Cutter.given(self, swap: Size) -> Int { @needed_risks[swap] + @swaps[swap].excess }

fn Cutter.count(self, swap: Size) -> Int { @swaps[swap].count }

// Finds a role for some of these swaps, whose risk is under `ceiling`. Then it looks for others,
// both for the swaps that it leaves out, and within it, since the role that saves most often joins
// several systems.
// allow(deep-input): it goes no deeper than `max_depth`.
fn Cutter.search(self, swaps: [Size], ceiling: Int, depth: Int) -> List<Idea> {
  decreases depth

  if depth <= 0 { return [] }
  (one, other) = (@trim(swaps, ceiling, :each_action), @trim(swaps, ceiling, :shared))
  best = if other.saving > one.saving { other } else { one }
  if best.saving == 0 { return [] }

  served = swaps.filter(swap => not best.left_out.has(swap))
  left_out = swaps.filter(swap => best.left_out.has(swap))
  var actions = Set<Size>()
  for swap in served { actions.extend(@actions_in[swap]) }

  risk = actions.keys().sum(action => @risks[action])
  idea = Idea {
    actions: actions.keys().map(action => @names[action]).sorted(),
    promise: served.sum(swap => (@given(swap) - risk) * @count(swap)),
  }

  [idea] + @search(left_out, ceiling, depth - 1) + @search(served, risk, depth - 1)
}

// How a swap is credited to its actions. Crediting each in full favors systems whose jobs are
// large, and sharing it out by risk undervalues a harmless action beside a risky one. So both are
// tried.
type Credit = each_action | shared

fn Cutter.credit_per_risk(self, swap: Size, action: Size, credit: Credit) -> F64 {
  F64(@count(swap)) / F64(if credit is :shared { @needed_risks[swap] } else { @risks[action] })
}

// `left_out` has the swaps that the role doesn't make.
data Trimmed { saving: Int, left_out: Set<Size> }

fn Cutter.trim(self, swaps: [Size], ceiling: Int, credit: Credit) -> Trimmed {
  // By action: the swaps that have it, how many of those are still served, and their credit.
  var users = List.filled(@risks.size, List<Size>()), worth = List.filled(@risks.size, 0.0)
  for swap in swaps {
    for action in @actions_in[swap] {
      users[action].push(swap)
      worth[action] += @credit_per_risk(swap, action, credit)
    }
  }

  var served: List<Int> = users.map(all => all.size)
  var role = List.filled_by(@risks.size, action => action).filter(action => served[action] > 0)
  var given = swaps.sum(swap => min(@given(swap), ceiling) * @count(swap))
  var count = swaps.sum(swap => @count(swap))
  var left_out = Set<Size>(), best_saving = 0, left_out_at_best = 0
  while role.min_by(action => worth[action]) is some(weakest) {
    saving = given - count * role.sum(action => @risks[action])
    if saving > best_saving {
      best_saving = saving
      left_out_at_best = left_out.size
    }

    for swap in users[weakest] {
      if left_out.has(swap) { continue }
      left_out.add(swap)
      given -= min(@given(swap), ceiling) * @count(swap)
      count -= @count(swap)
      for action in @actions_in[swap] {
        served[action] -= 1
        worth[action] -= @credit_per_risk(swap, action, credit)
      }
    }

    role.retain(action => served[action] > 0)
  }

  Trimmed { saving: best_saving, left_out: Set.of(left_out.keys().first_items(left_out_at_best)) }
}
