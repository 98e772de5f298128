import server/members
import ./state { database }

test "someone who's made a gateway during their request acts as one" {
  var setup = saved_state.fake_tx("", Moment.epoch())
  id = members.add_account(edit setup, "olga", members.no_password(), database).id
  rank = each(Rank.all)
  members.set_role(edit setup, id, rank.level, members.allowed_by_app(), database)

  var tx = saved_state.fake_tx(id, Moment.epoch(), role: Rank.employee.level)
  tx.members = setup.members
  expect writer_for(tx).rank == if rank is :gateway { Rank.gateway } else { Rank.employee }
}
