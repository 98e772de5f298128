import server/members
import ./samples { change_by_member }
import ./state { database }

// Returns a change by someone whose rank was `first` when their call began.
fn change_after_new_rank(first: Rank, latest: Rank) -> Tx {
  var tx = change_by_member(first)
  members.set_role(edit tx, tx.user_id, latest.level, members.allowed_by_app(), database)
  tx
}

test "someone who's made a gateway during their request acts as one" {
  (first, latest) = (each(Rank.all), each(Rank.all))
  expect writer_for(change_after_new_rank(first, latest)).rank
    == if latest is :gateway { Rank.gateway } else { first }
}

test "a check is answered only for someone who's a gateway throughout it" {
  (first, latest) = (each(Rank.all), each(Rank.all))
  tx = change_after_new_rank(first, latest)
  if first is :gateway and latest is :gateway {
    expect permit_gateway(tx) succeeds
  } else {
    expect permit_gateway(tx) fails error.Error { status: 403, .. }
  }
}
