// The limits that keep room for taking access away. That rewrites each open elevation which loses
// something, all in one change, and it has to work when memory is full. They fit together like
// this:
//
// 1. One person's open elevations may weigh only so much, which bounds the change that takes away
//    all that they hold.
// 2. New requests stop while there's still enough memory for that change. `State.add_to_change`
//    lets a change that ends an elevation go ahead when memory is full. backlog.stet keeps what it
//    learns small, and sessions.stet stops logins from using the memory up.
// 3. Nothing limits how many people hold a role. So a change that takes one away may be very large,
//    though it then needs more memory than is kept spare.
import error
import system
import server/config
import server/http
import ./state { State, database }

// 1. What one person may have open.

// Requests and needs may each weigh this much, so that needs can't crowd out requests.
const max_open_weight = 600_000

// An action weighs more than its name, since it may bring a role with it.
pub fn weight_of(action: Str) -> Size { action.size + 200 }

pub fn total_weight(actions: [Text]) -> Size { actions.sum(action => weight_of(action)) }

pub fn request_weight(reason: Str, refused: [Text], extra: [Text]) -> Size {
  reason.size + total_weight(refused) + total_weight(extra)
}

// These two are negative for someone who was over the limit before there was one.
pub fn room_for_requests(state: State, employee: Str) -> Int {
  max_open_weight - state.elevations.sum_by(it => it.open, employee)
}

pub fn room_for_needs(state: State, employee: Str) -> Int {
  max_open_weight - state.elevations.sum_by(it => it.open_needs, employee)
}

// 2. The memory that's kept spare.

// Requests stop this far short of 70% of the memory limit. The store goes on to 75%, but from there
// its reserve can refuse any change of more than a few KB.
const spare_memory = 4 << 20

// Taking someone out of a team means sending all of its actions again, which takes room to read.
const spare_per_owned_action = 1_000

pub fn has_memory_for_request() -> Bool {
  owned_actions = database.state().teams.owning.size()
  config.has_memory_for_growth(spare_memory + owned_actions * spare_per_owned_action)
}

pub fn memory_is_full() -> error.Error {
  full = error.new_with_cause(507, "memory is full", :no_memory, code: "memory")
  error.with_client_message(full, "there's no room to save it")
}

// 3. Taking a role from very many holders.

// The most that one change may write to the store's log.
pub const max_change_bytes = 512 << 20

// The options of each route that can make such a change.
pub const takes_role_away = http.Options { cpu: 60s, memory: system.no_limit }

// Every other route has this, since any write may be the one that copies such a change, as the
// store rewrites its log.
pub const cpu_per_request = 3s
