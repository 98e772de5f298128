// Checks what is counted with a request against a plain version that reads the whole record.
import error
import server/members
import server/saved_state
import ./catalog
import ./desk
import ./samples { actions, catalog_of, letters_in, roster }
import ./state { database }

data Company {
  state: State,
  people: Members,
  ann: Text,
  bo: Text,
  olga: Text,
  ids: List<Text> = [],
}

// Each role is named after its actions. Olga's team owns `c`, and only Ann is in it.
fn new_company() -> Company {
  var tx = saved_state.fake_tx("", Moment.epoch())
  var state = State { catalog: catalog_of("a b c cd", [4, 4, 5, 5]) }
  [ann, bo, olga] = ["ann", "bo", "olga"].map(
    name => members.add_account(edit tx, name, members.no_password(), database).id
  ) else panic("there are three names")

  state.teams.define("team", roster(olga, ann), Set.of(actions("c")))
  Company { state, people: tx.members, ann, bo, olga }
}

fn Company.ask(edit self, employee: Str, letters: Str, now: Moment) {
  id = @ids.size.zero_pad(3)
  samples.ask(edit @state, id, employee, letters, now)
  @ids.push(id)
}

// The same employee's other elevations that wait, are held, or were held in the last 24 hours.
fn plainly_counted(
  all: [ElevationView],
  request: ElevationView,
  now: Moment,
) -> List<ElevationView> {
  all.filter(other => {
    counts = other.ended is not some(end) or (other.approval is not none and now - end.at < 24h)
    counts and other.employee == request.employee and other.id != request.id
  })
}

// `left` is in the order of asking.
fn plainly_listed(take left: List<ElevationView>) -> List<CountedView> {
  var listed = List<CountedView>()
  while listed.size < 5 and not left.is_empty() {
    var best = 0
    for at, other in left {
      if other.roles.any(role => left[best].roles.all(rival => role.risk >= rival.risk)) {
        best = at
      }
    }

    next = left.remove(best)
    roles = next.roles.map(role => CountedRole { name: role.name, risk: role.risk })
    listed.push(CountedView { id: next.id, status: next.status, reason: next.reason, roles })
  }

  listed
}

fn Company.check_list(self, viewer: Viewer, now: Moment) {
  var cache = ListCache {}
  all = @ids.map(id => show_cached(@state, @people, viewer, id, now, edit cache))
  for request in all {
    if request.status is not :pending {
      expect request.counted_with is none and request.counted_more is none
      continue
    }

    counted = plainly_counted(all, request, now)
    letters = (counted + [request]).flat_map(one => one.roles.flat_map(role => actions(role.name)))
    expect request.needs?.combined_risk == catalog.risk_of(@state.catalog.ratings, Set.of(letters))

    seen = counted.filter(other => {
      viewer.rank is :security
        or other.employee == name_of(@people, viewer.id)
        or (viewer.id == @olga and other.roles.any(role => role.name.contains("c")))
    })

    expect request.counted_with == if seen.is_empty() { none } else { some(plainly_listed(seen)) }
    expect request.counted_more == if seen.size <= 5 { none } else { some(seen.size - 5) }
  }
}

type Step =
  | ask(u8)
  | ask_twice(u8, u8)
  | ask_as_bo(u8)
  | approve(u8)
  | end(u8, Bool)
  | rate(u8, u8)
  | wait(u8)

test "what's counted with each request is what a plain version lists" (steps: List<Step>) {
  var company = new_company(), now = Moment.epoch()
  approver = Viewer { id: company.olga, rank: :security }
  viewers = [company.ann, company.olga].map(id => Viewer { id, rank: :employee }) + [approver]
  for step in steps.first_items(30) {
    match step {
      :ask(bits) => company.ask(company.ann, letters_in(1 + bits % 15), now)
      :ask_twice(first, second) => for bits in [first, second] {
        company.ask(company.ann, letters_in(1 + bits % 15), now)
      }
      :ask_as_bo(bits) => company.ask(company.bo, letters_in(1 + bits % 15), now)
      :approve(which) | :end(which, _) => if not company.ids.is_empty() {
        id = company.ids[which % company.ids.size]
        employee = Viewer { id: company.state.elevation(id).employee, rank: :employee }
        (if step is :end(_, is_own) {
          desk.end(edit company.state, if is_own { employee } else { approver }, id, now)
        } else {
          desk.approve(edit company.state, approver, id, now)
        }) catch error.Error { status: 409, .. } {
          continue
        }
      }
      :rate(which, risk) => {
        company.state.catalog.rate(actions("abcd")[which % 4], catalog.Rating(1 + risk % 30))
      }
      :wait(hours) => {
        now += 1h * (hours % 27)
        for id in company.ids { desk.catch_up(edit company.state, id, now) }
      }
    }

    for viewer in viewers { company.check_list(viewer, now) }
  }
}

test "an ending that has come due is listed as one, even before it's saved" {
  var company = new_company()
  company.ask(company.bo, "a", Moment.epoch())
  company.ask(company.bo, "c", Moment.epoch())
  bo = Viewer { id: company.bo, rank: :employee }
  shown = show(company.state, company.people, bo, "001", Moment.epoch() + 2h)
  expect shown.counted_with?.map(one => one.status) == [Status.ended]
}
