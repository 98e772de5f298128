// Adding people, and changing their accounts. removal.tests has what that does to their elevations.
import json
import tasks
import server/scenarios { kill, start }
import ../main { with_server }
import ../policy { Rank }
import ./calls {
  add_person, ask, change_account, ending, hire, log_in, path_of, set_rank_of, try_login,
}
import ./company { Company, with_company }

with scenarios

test "only an administrator adds people, and a new rank applies at once" {
  with_server(() => {
    root = log_in("root")
    ann = hire(root, "ann@example.com", "security")
    expect add_person(ann, "ann2").status() == 403
    expect set_rank_of(ann, "ann@example.com", "admin").status() == 403
    expect set_rank_of(root, "nobody", "admin").status() == 404

    expect set_rank_of(root, "ann@example.com", "admin").status() == 204
    expect add_person(ann, "ann2").status() == 201
    expect add_person(ann, "ann2").status() == 409
    expect ann.get("/people").text_at("items.2.rank") == "employee"
  })
}

test "a disabled person is shut out until they're enabled" {
  with_server(() => {
    root = log_in("root")
    ann = hire(root, "ann")
    expect root.post("/people/ann/disable", "").status() == 204
    expect ann.post("/logout", "").status() == 401
    expect try_login("ann").status() == 403

    expect root.post("/people/ann/enable", "").status() == 204
    expect log_in("ann").post("/logout", "").status() == 204
  })
}

test "a password is changed by its owner, or reset by an administrator" {
  with_server(() => {
    root = log_in("root")
    change = `{"old_password":"ann password","password":"only ann knows"}`
    expect hire(root, "ann").put("/password", change).status() == 200
    expect try_login("ann").status() == 401

    expect root.put("/people/ann/password", `{"password":"ann password"}`).status() == 204
    expect log_in("ann").post("/logout", "").status() == 204
  })
}

test "an administrator disables, enables and demotes another, but not themselves" {
  with_company(Company { root, .. } => {
    zed = hire(root, "zed", "admin")
    path = path_of(ask(zed, "logs:read"))
    expect root.put("/people/zed/password", `{"password":"only root knows"}`).status() == 403
    expect root.post("/people/zed/disable", "").status() == 204
    expect zed.get("/people").status() == 401 and try_login("zed").status() == 403
    expect ending(root.get(path)) == "disabled by root"
    expect root.put("/people/zed/password", `{"password":"only root knows"}`).status() == 403

    expect root.post("/people/zed/enable", "").status() == 204
    back = log_in("zed")
    expect back.get("/people").status() == 200
    expect set_rank_of(root, "zed", "employee").status() == 204
    expect back.get("/people").status() == 403

    for name in ["root", "ROOT"] {
      expect root.post("/people/{name}/disable", "").status() == 403
      expect root.post("/people/{name}/enable", "").status() == 403
      expect set_rank_of(root, name, "manager").status() == 403
    }
  })
}

test "an account of any rank is changed by any other administrator, and by nobody else" {
  rank = each(Rank.all)
  with_company(Company { root, ann, mia, sam, gate, .. } => {
    for at, change in Rank.all.map(new => "{new.name}") + ["disable", "enable"] {
      name = "cy{at}"
      cy = hire(root, name, rank.name)
      if change == "enable" { expect change_account(root, name, "disable").status() == 204 }
      before = root.get("/people").body
      for other in [ann, mia, sam, gate] {
        expect change_account(other, name, change).status() == 403
      }

      expect change_account(cy, name, change).status() == if change == "enable" { 401 } else { 403 }
      expect root.get("/people").body == before

      expect change_account(root, name, change).status() == 204
      new_rank = Rank.from_name(change) else rank
      person = json.object().put("name", name).put("rank", new_rank.name)
      expect root.get("/people").json_at("items.{9 + at}")
        == person.put("disabled", change == "disable").finish()
    }
  })
}

test "if two administrators shut each other out at once, just one succeeds" {
  changes = each(["disable", "disable"], ["employee", "security"], ["disable", "gateway"])
  with_server(() => {
    root = log_in("root")
    admins = [root, hire(root, "zed", "admin")]
    statuses = simulate(only: [], () => tasks.map_index(2, i => {
      change_account(admins[i], admins[1 - i].name, changes[i]).status()
    }))

    winner = statuses.find(204) else panic("neither succeeded")
    refusal = if changes[winner] == "disable" { 401 } else { 403 }
    expect statuses[1 - winner] == refusal and admins[1 - winner].get("/people").status() == refusal
    expect admins[winner].get("/people").status() == 200
  })
}

test "whoever runs the server adds an administrator, who can shut out the first" {
  first = each("root", "root@example.com")
  with_server(admin: first, () => {
    expect try_login(first).status() == 200
    kill()
    start(["ADMIN_NAME=rescuer", "ADMIN_PASSWORD=rescuer password"])
    expect log_in("rescuer").post("/people/{first}/disable", "").status() == 204

    kill()
    start(["ADMIN_NAME={first}", "ADMIN_PASSWORD={first} password"])
    expect try_login(first).status() == 403
  })
}
