// Looks for the roles that cover some wanted actions with the least risk, and of those, the fewest.
//
// That's NP-hard, so this is a branch and bound with a limit on its effort. It first follows the
// most promising role at each choice, and then allows more and more detours from that path. If it
// runs out of effort it returns the best that it has found. It uses no clock, so the same question
// always gets the same answer.
import ./catalog { Ratings, Role, rating_of }

// Roles and their actions, by number. One of these serves any number of searches.
pub type Finder {
  pub readonly roles: List<Role>,
  positions: Map<Text, Size> = Map(),  // By the role's version.
  numbers: Map<Text, Size> = Map(),
  action_risks: List<Int> = [],
  role_risks: List<Int> = [],
  role_costs: List<Int> = [],  // The risks, with any surcharges.
  actions_in: List<List<Size>> = [],
  roles_with: List<List<Size>> = [],
}

pub fn Finder.new(take roles: List<Role>, ratings: Ratings) -> Finder {
  claim identical(result.roles, old roles)

  var finder = Finder { roles: copy roles }
  for at, role in roles {
    actions = role.actions.keys().map(action => finder.number_for(action, ratings))
    for action in actions { finder.roles_with[action].push(at) }
    finder.role_risks.push(actions.sum(action => finder.action_risks[action]))
    finder.actions_in.push(actions)
    finder.positions[role.version] = at
  }

  finder.role_costs = finder.role_risks
  finder
}

fn Finder.number_for(edit self, action: Str, ratings: Ratings) -> Size {
  if @numbers.get(action) is some(number) { return number }
  number = @action_risks.size
  @numbers[action] = number
  @action_risks.push(rating_of(ratings, action))
  @roles_with.push([])
  number
}

// Counts `risk` against a cover, once for each group that it allows any action of. To the search, a
// group is one more action, which all of those roles allow.
pub fn Finder.add_surcharges(edit self, risk: Int, group_of: fn(Str) -> Text?) {
  var roles_by_group = Map<Text, Set<Size>>()
  for action, number in @numbers {
    group = group_of(action) else continue
    roles_by_group.get_or_insert(group, Set()).extend(@roles_with[number])
  }

  for _, roles in roles_by_group {
    for role in roles {
      @actions_in[role].push(@action_risks.size)
      @role_costs[role] += risk
    }

    @action_risks.push(risk)
    @roles_with.push(roles.keys())
  }
}

pub fn Finder.role(self, version: Str) -> Role? { @roles[try @positions.get(version)] }

// Returns the roles with the riskiest last. `effort` is roughly a number of simple steps.
pub fn Finder.propose(self, wanted: [Text], effort: Int) -> List<Role> {
  claim every role in result { @roles.has(role) }

  var search =
    Search(self, Set.of(wanted.filter_map(action => @numbers.get(action))).keys(), effort)
  search.try_single_roles()
  var detours = 0
  while not search.explore(excess: 0, detours) and search.effort > 0 {
    detours = max(1, detours * 2)
  }

  best = search.best else panic("the first path always ends in a cover")
  best.roles.sorted_by(at => @role_risks[at]).map(at => @roles[at])
}

// The risk that some roles allow beyond what's wanted: in all, and what only each of them allows.
pub data Excess { total: Int, only_from: List<Int> }

pub fn Finder.excess_of(self, roles: [Role], wanted: [Text]) -> Excess {
  positions =
    roles.map(role => @positions.get(role.version) else panic("it's one of this finder's"))
  var risks = copy @action_risks, times_allowed = List.filled(@action_risks.size, 0), total = 0
  for action in wanted.filter_map(action => @numbers.get(action)) { risks[action] = 0 }
  for role in positions {
    for action in @actions_in[role] {
      times_allowed[action] += 1
      if times_allowed[action] == 1 { total += risks[action] }
    }
  }

  only_from = positions.map(role => {
    @actions_in[role].sum(action => if times_allowed[action] == 1 { risks[action] } else { 0 })
  })

  Excess { total, only_from }
}

// Every cover has the wanted actions' risk, so covers are compared by their excess, which is the
// risk of all the others that they allow.
data Found { excess: Int, roles: List<Size> }

type Search {
  finder: read Finder,
  wanted: List<Size>,
  effort: Int,
  chosen: List<Size> = [],
  best: Found? = none,

  // By action.
  is_wanted: List<Bool>,
  times_chosen: List<Int>,  // How many of the chosen roles allow it.

  // By role.
  gain: List<Int>,       // How many more wanted actions it would cover.
  cost: List<Int>,       // How much excess it would add.
  is_tried: List<Bool>,  // Every cover with this role and the chosen ones has had its turn.
}

fn Search.new(finder: read Finder, wanted: [Size], effort: Int) -> Search {
  (action_count, role_count) = (finder.action_risks.size, finder.roles.size)
  var search = Search {
    finder,
    wanted,
    effort,
    is_wanted: List.filled(action_count, false),
    times_chosen: List.filled(action_count, 0),
    gain: List.filled(role_count, 0),
    cost: copy finder.role_costs,
    is_tried: List.filled(role_count, false),
  }

  for action in wanted {
    search.is_wanted[action] = true
    for role in finder.roles_with[action] {
      search.gain[role] += 1
      search.cost[role] -= finder.action_risks[action]
    }
  }

  search
}

fn Search.would_improve(self, excess: Int, role_count: Int) -> Bool {
  best = @best else return true
  (excess, role_count) < (best.excess, Int(best.roles.size))
}

// However little effort there is, the answer is never riskier than one role that does the whole
// job.
fn Search.try_single_roles(edit self) {
  for role in @finder.roles_with[@wanted.first() else return] {
    if @gain[role] == @wanted.size and @would_improve(@cost[role], 1) {
      @best = Found { excess: @cost[role], roles: [role] }
    }
  }
}

// Tries the ways to finish the chosen roles. Returns whether it left out none that could be better.
// allow(may-not-terminate): each level covers another wanted action.
fn Search.explore(edit self, excess: Int, detours: Int) -> Bool {
  (action, least_cost) = match @hardest_action() {
    :all_covered => {
      if @would_improve(excess, @chosen.size) { @best = Found { excess, roles: @chosen } }
      return true
    }
    :dead_end => return true
    :next(action, least_cost) => (action, least_cost)
  }

  if not @would_improve(excess + least_cost, @chosen.size + 1) { return true }

  var choices = @finder.roles_with[action].filter(role => not @is_tried[role])
  choices.sort_by(role => (F64(@cost[role]) / F64(@gain[role]), -@gain[role]))
  @effort -= choices.size * sorting_steps

  var is_complete = true
  for place, role in choices {
    excess_with_role = excess + @cost[role]
    if @would_improve(excess_with_role, @chosen.size + 1) {
      // Only a detour needs effort, so a path that has been started is always finished.
      detours_left = if place == 0 { detours } else { detours - 1 }
      if place > 0 and (detours_left < 0 or @effort <= 0) {
        is_complete = false
        break
      }

      @choose(role)
      if not @explore(excess_with_role, detours_left) { is_complete = false }
      @undo_choice()
    }

    @is_tried[role] = true
  }

  for role in choices { @is_tried[role] = false }
  is_complete
}

const sorting_steps = 30  // The effort of sorting, for each item.

type Next = all_covered | dead_end | next(Size, Int)

// Finds the uncovered action whose cheapest role costs most. Any cover has to pay at least that.
fn Search.hardest_action(edit self) -> Next {
  var hardest = Next.all_covered
  @effort -= @wanted.size
  for action in @wanted {
    if @times_chosen[action] > 0 { continue }
    @effort -= @finder.roles_with[action].size
    var cheapest: Int? = none
    for role in @finder.roles_with[action] {
      if not @is_tried[role] { cheapest = min(@cost[role], cheapest else @cost[role]) }
    }

    least_cost = cheapest else return :dead_end
    if not (hardest is :next(_, most) and most >= least_cost) {
      hardest = :next(action, least_cost)
    }
  }

  hardest
}

fn Search.choose(edit self, role: Size) {
  @chosen.push(role)
  @effort -= @finder.actions_in[role].size
  for action in @finder.actions_in[role] {
    @times_chosen[action] += 1
    if @times_chosen[action] == 1 { @adjust_roles_with(action, -1) }
  }
}

fn Search.undo_choice(edit self) {
  role = @chosen.pop() else panic("only a choice is undone")
  for action in @finder.actions_in[role] {
    @times_chosen[action] -= 1
    if @times_chosen[action] == 0 { @adjust_roles_with(action, 1) }
  }
}

// An action that's already allowed is neither a gain nor a cost to another role that has it.
fn Search.adjust_roles_with(edit self, action: Size, sign: Int) {
  roles = @finder.roles_with[action]
  @effort -= roles.size
  if @is_wanted[action] {
    for role in roles { @gain[role] += sign }
  } else {
    for role in roles { @cost[role] += sign * @finder.action_risks[action] }
  }
}
