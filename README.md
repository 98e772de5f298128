# Just Enough Temporary Access

An employee who hits a permission error tends to ask for full administrator rights. This help desk
service lets them send in just the actions that they were refused. It searches the company's catalog
for a low-risk set of roles that allows those, and grants the roles for a few hours. It also learns
from past jobs, so it can suggest the further rights that such a job usually needs, and it tells
administrators which roles the catalog lacks. It's a JSON API over HTTP.

## How it works
An administrator keeps the **catalog**, which has the company's **actions**, such as `db:write`, and its
**roles**, each of which allows some actions. Every action is rated from 1 to 1,000, and a set of roles
is as risky as the sum of the distinct actions that it allows.

An employee who has been refused first asks for an **offer**, which shows the roles that they would get.
It also has **suggestions**, which are actions that most people went on to need after the same refusal.

They then ask for the roles, and that makes an **elevation**. An elevation is one request for temporary
roles, from when it's made until it ends. It's `pending` while it waits for a decision, `active` once
it's granted, and `ended` after that.

Who has to approve it depends on its **combined risk**. That also takes in the employee's other requests
that are waiting, are active, or were granted and ended in the last 24 hours, so splitting a request
gains nothing. A pending elevation shows the approval that it's waiting for in `needs`.

| Combined risk | Approver | Lasts | A role drops away if unused for |
|-|-|-|-|
| Up to 20 | automatic | 8 hours | 2 hours |
| 21 to 100 | manager | 4 hours | 1 hour |
| Over 100 | security | 1 hour | 20 minutes |

The roles take effect through a **gateway**, which is any system of the company's that asks here
before it refuses an action. Its **checks** also show which roles are used, and which refusals follow.

An approver can **revoke** someone else's active elevation, which takes its roles from their other
active ones too. For 24 hours after that, nothing of theirs is automatic, and each `needs` that's
shown for them has `"after_revocation": true`.

A **team** can own actions. Anyone outside it then needs the **consent** of one of its owners for a
role that allows any of them, as well as the approval in the table. `needs.consents` lists the teams
that are still lacking. Owners can see, deny and revoke the elevations that have their team's actions.

## Running it

    stet build
    ADMIN_NAME=root ADMIN_PASSWORD='a long password' tmp/main

It listens on `HOST` and `PORT` (127.0.0.1:8080), and keeps its data in the folder `DATA` (data/).
`ADMIN_NAME` and `ADMIN_PASSWORD` add the first administrator.

### Asking for access
Run these examples in turn, in another shell. In the first, an administrator fills the catalog, and Ann
is granted a role, uses it and gives it back.

```sh
call() { curl -s -X "$2" "127.0.0.1:8080$3" -H "Authorization: Bearer $1" --json "${4:-{\}}"; echo; }
field() { grep -o "\"$1\":\"[^\"]*" | head -n 1 | cut -d '"' -f 4; }
login() { curl -s 127.0.0.1:8080/login -d "name=$1&password=a long password" | field token; }

root=$(login root)
call $root POST /people '{"name":"ann","password":"a long password","rank":"employee"}'
call $root POST /people '{"name":"gate","password":"a long password","rank":"gateway"}'
call $root POST /actions '{"actions":[{"action":"db:read","risk":5},{"action":"db:write","risk":40},{"action":"db:drop","risk":500}]}'
call $root PUT /roles/db-writer '{"actions":["db:read","db:write"]}'
call $root PUT /roles/db-admin '{"actions":["db:read","db:write","db:drop"]}'

ann=$(login ann)
call $ann POST /offers '{"refused":["db:write","vault:open"]}'  # db-writer, but no role has vault:open
id=$(call $ann POST /elevations '{"refused":["db:write"],"reason":"Mend order 17"}' | field id)
call $root POST /elevations/$id/approve
call $(login gate) POST /checks '{"employee":"ann","action":"db:write"}'  # allowed
call $ann POST /elevations/$id/end
call $root GET /missing-roles  # a role of db:write alone would have avoided 5
```

### Getting a suggestion
Three people each ask to read the logs, and are then refused an export. So when Ann is refused
`logs:read`, she's offered `logs:export` before she runs into it.

```sh
call $root POST /actions '{"actions":[{"action":"logs:read","risk":5},{"action":"logs:export","risk":10}]}'
call $root PUT /roles/logs '{"actions":["logs:read"]}'
call $root PUT /roles/logs-all '{"actions":["logs:read","logs:export"]}'

gate=$(login gate)
for name in bo cy di; do
  call $root POST /people '{"name":"'$name'","password":"a long password","rank":"employee"}'
  token=$(login $name)
  id=$(call $token POST /elevations '{"refused":["logs:read"],"reason":"Trace a fault"}' | field id)
  call $gate POST /checks '{"employee":"'$name'","action":"logs:export"}'  # not allowed
  call $token POST /elevations/$id/end
done

call $ann POST /offers '{"refused":["logs:read"]}'
```

The `basic` offer in that last reply has the role `logs`, and the `extended` one has `logs-all`, since:

    "suggestions":[{"action":"logs:export","after":"logs:read","people":3,"out_of":3}]

To take the suggestion, Ann would add `"extra":["logs:export"]` to her request.

### Getting a team's consent
Payroll's own staff get `pay:read` at once, and Ann waits for its owner.

```sh
for name in olga pat; do
  call $root POST /people '{"name":"'$name'","password":"a long password","rank":"employee"}'
done
call $root POST /actions '{"actions":[{"action":"pay:read","risk":8}]}'
call $root PUT /roles/pay '{"actions":["pay:read"]}'
call $root PUT /teams/payroll '{"owners":["olga"],"members":["pat"],"actions":["pay:read"]}'

olga=$(login olga)
call $(login pat) POST /elevations '{"refused":["pay:read"],"reason":"Month end"}'  # active
id=$(call $ann POST /elevations '{"refused":["pay:read"],"reason":"Audit"}' | field id)
call $olga GET '/review?team=payroll'  # Ann's, whose needs have "consents":["payroll"]
call $root POST /elevations/$id/approve  # needs_consent
call $olga POST /elevations/$id/consent  # still pending, since with db-writer her risk is 53
call $root POST /elevations/$id/approve  # active
call $root PUT /teams/payroll '{"owners":["olga"],"members":[],"actions":["pay:read"]}'
call $(login gate) POST /checks '{"employee":"pat","action":"pay:read"}'  # no longer allowed
```

### If the administrators are lost
If no administrator can log in, or one has shut out the rest, restart the server with an `ADMIN_NAME`
that no account has, and a new `ADMIN_PASSWORD`. That adds another administrator, who can then disable,
enable or demote the others. A name that's already in use changes nothing.

## Routes
The ranks are `employee`, `manager`, `security`, `admin` and `gateway`. The middle three are
*approvers*: a manager approves up to 100, and the other two approve any risk. A *person* is anyone
but a gateway. An elevation's *owners* are the people who own a team that has any action of its roles.

| Route | Who | What it does |
|-|-|-|
| `POST /offers` `{refused}` | a person | Shows the `basic` offer, the `suggestions`, and an `extended` offer that covers those too. Saves nothing |
| `POST /elevations` `{refused, reason, extra?}` | a person | Asks for the roles. Put the suggestions that you want in `extra` |
| `GET /elevations` | signed in | Lists your own, with the newest first |
| `GET /elevations/:id` | its employee, its owners, approvers | Shows one |
| `POST /elevations/:id/end` | its employee, its owners, approvers | Withdraws, gives back, denies or revokes it |
| `GET /review?status=` | approvers | Lists everyone's that are `pending` (the default), `active` or `ended` |
| `GET /review?team=&status=` | that team's owners, approvers | Lists just those that have one of its actions |
| `POST /elevations/:id/approve` | approvers | Grants a pending one that lacks no consent |
| `POST /elevations/:id/deny` | its owners, approvers | Refuses a pending one |
| `POST /elevations/:id/consent` | its owners | Consents for each of your teams that it lacks. The last consent grants it, if that's automatic |
| `POST /checks` `{employee, action}` | a gateway | Says whether it's `allowed`, and records the use or the refusal |
| `GET /missing-roles` | admin | Lists the new roles that would have avoided the most excess risk |
| `GET /actions`, `/roles`, `/roles/:name` | signed in | Reads the catalog |
| `POST /actions` `{actions: [{action, risk}]}` | admin | Rates actions |
| `PUT /roles/:name` `{actions}`, `DELETE /roles/:name` | admin | Defines or removes a role |
| `GET /teams`, `/teams/:name` | signed in | Reads the teams |
| `PUT /teams/:name` `{owners, members, actions}` | admin | Defines or replaces a team, and drops the held roles that then lack its consent |
| `GET /people`, `POST /people` `{name, password, rank}` | admin | Lists or adds accounts |
| `PUT /people/:name/rank` `{rank}`, `/password` `{password}` | admin | Changes someone else's, but not an administrator's password. Making a gateway ends its elevations |
| `POST /people/:name/disable`, `/enable` | admin | Shuts someone else out and ends their elevations, or lets them back in |
| `POST /login` `{name, password}`, `GET /healthz` | anyone | Gives a bearer `token`, or says that the server is up |
| `POST /logout`, `PUT /password` `{old_password, password}` | signed in | Ends the session, or changes your password |

A list has `items`, takes `?limit=` up to 200, and goes on at `?from=` its `next`. A page of large
items ends early, at about 1 MB. An error is `{"error": code, "message": text}`. Send an
`idempotency-key` header to retry a request safely. Once memory is half full, a reply of over 2,000
bytes isn't kept, so its repeat gets 409 `already_done`. A long `counted_with` can make it that large.

### What a request is counted with
Beside its `needs`, a pending request has `counted_with`, which lists the employee's other elevations
that count toward its combined risk at that moment:

    "counted_with": [{"id": "…", "status": "ended", "reason": "Mend order 17", "roles": [{"name": "db", "risk": 90}]}]

`roles` has each role, held or not, with the figures and order that its elevation shows. The elevation
with the riskiest single role comes first, and of equals, the one that was asked for last. There are
at most five, and `counted_more` says how many more there are. Each field is left out if there are
none. The figures needn't add up to the combined risk, which counts each action once, at today's rating.

### What an owner doesn't see
An owner who isn't an approver is shown the same as one, with two exceptions. `counted_with` and
`counted_more` leave out the elevations that they can't open, so those may not explain the whole combined
risk. And someone else's elevation has no `needed_later`, which lists what its employee went on to need.

### Writing a gateway
A gateway should remember an answer for five minutes at most, and never past its `until`. Only a check
counts as a use, so one that waits for `until` loses a role that's in constant use. It has to log in
again after 30 days, however busy it is.

### Sessions
An account keeps 20 sessions, so a further login ends the one that has gone unused for longest.

An account may log in 1,000 times in ten minutes, counted from the first, and change its password as
often. It then gets 429 `too_many` until the ten minutes are up, and its sessions go on working. A call
with a wrong password doesn't count, so nobody can bring that on without the right one.

### The report on missing roles
The report looks for narrower roles that many jobs could share, even if other jobs took the same broad
role for something else. It doesn't always find the very best one, and never overstates a saving. Where
one role serves several systems, the first that's listed may join two or three of them, since that
avoids the most in all. Roles for just one often come further down.

## A role with very many holders
Removing a role, changing it or changing a team takes the role from everyone at once. That rewrites
each open elevation that loses it, and checks and other writes wait meanwhile: about 2 seconds for
30,000. It may write 512 MB, which is enough for any of these:
- 200,000 short requests
- 70,000 requests of 20 actions of 60 characters
- 480 people who each have 14 requests of 100 actions of 200 characters

Past that it gets 413, and changes nothing. It also needs a `STET_MEMORY` of about eight times what it
writes, so 4G at that limit, and otherwise gets 507 or 503. In either case, revoke or disable some of
the holders first.

## When memory is full
The data is kept in memory. Once it's within 4 MB of 70% of `STET_MEMORY`, new requests get 507. They
stop 1,000 bytes sooner for each action that a team owns, since changing a team means sending all of
its actions again. The rest is kept for revoking, disabling, making someone a gateway, taking someone
out of a team, and changing or removing a role.

Taking someone's access away rewrites all of their open elevations, so those have a limit. An action
weighs its length plus 200, and a reason weighs its bytes.
- One person's pending and active requests may weigh 600,000 in all. A request that would go over
  gets 429 `too_much_open`. That's room for 100 requests of 20 actions of 60 characters, each with a
  reason of 200 bytes, or for 7 of the largest.
- The needs that are recorded on those may weigh another 600,000. Further ones aren't recorded, and
  checks are answered as usual.

With `STET_MEMORY=128M` or more, that leaves room to take away all that any one person holds. Taking
access away can still get 507 or 503, and change nothing, in these cases:
- **A role that very many elevations have,** or several people's padded ones. At 128M there's room for
  about 1,000 short ones. Revoke or disable its holders one at a time, and then change the role.
  The same goes for a change to a team that drops roles from that many.
- **Changing a role of thousands of actions.** Remove the role instead, which works, and add the
  narrower one once there's more memory.
- **Requests that were saved before these limits,** if they're heavier, or if they had already taken
  the memory past that point. Their employee can give them back one at a time, and none is open for more
  than 32 hours.
- **The spare memory has been used up.** Checks, consents, endings and what's learned from them still
  add to the data, so many people's can do that in time. So can giving teams many more actions
  once memory is nearly full. Restart with a higher `STET_MEMORY`.
- **Other work has it for the moment,** as a login's hashing or a large list may. Try again.

## What may surprise you
- **A full disk stops all temporary access.** Checks and revocations fail, and roles that are in use
  then drop as unused.
- **Keep the clock right.** A grant that's made while it's fast outlasts its limits once it's put right.
- **Each edit of a role uses memory for good.** About 270 edits of one with 2,500 actions fill 128M.
- **A revocation takes roles, and not actions.** Another role of the employee's may still allow them.
- **A use keeps only the least risky role that allows it,** by the ratings when each was asked for. So a
  renewal by a wider role can drop while the employee is working, and a role that has since been rated
  higher can be the one that's kept.
- **A team's only owner can be disabled without warning.** Outsiders then wait for a consent that nobody
  can give, until an administrator changes the team.

## What's proved, and what's tested
`stet prove --thorough` checks the proofs, and `stet test --thorough --scripts` runs the tests. The
proofs are for calls that return, and they trust the library's store, its sign-in and the machine's
clock. Two gaps run through them:
- They don't promise that a call to take access away succeeds, only what's true if it does. It can be
  refused for lack of room, as the sections on very many holders and on full memory describe.
- They say which elevations an owner can open, and not all that those give away. The combined risk and
  `after_revocation` draw on all of the employee's requests.

### Proved of every route and background task
- **Splitting a request gains nothing.** Every grant, even one that a consent sets off, has at least the
  approval that its combined risk needs at that moment. An ending is never dated before the roles were
  lost, so the 24 hours can't be cut short. That no more approval is asked for than the table of risks
  says is only tested.
- **Nobody approves their own request.** A grant is automatic, or made by someone else whose rank allows it.
- **A grant has a time limit.** It starts when it's made, and its duration and idle limit are at most its
  approver's in the table of risks. Only a gateway records a use, at that moment, of a role that's still
  held. The actions of a role's version never change.
- **The record is kept.** No elevation is erased, and what was asked for, approved or ended isn't rewritten.
- **People ask only for themselves.** Someone of the rank `employee` can change another person's
  elevation only if they're one of its owners. The exception is for revoking: an owner of one active
  elevation can change that person's other active ones too. That an owner can do no more than consent,
  deny or revoke is only tested.
- **Nothing is automatic after a revocation.** For 24 hours after one of an employee's elevations has
  ended as `revoked`, each grant to them is another person's. That the hours then end, and that the
  reply has `after_revocation`, is only tested.
- **A team has a say over its actions.** Whoever holds a role is in each team that owns one of its
  actions, or else that team has consented to that very elevation. A consent is given by one of the
  team's owners to a pending request, and is never changed or removed. It's only tested that an owner's
  consent is accepted, that changing a team drops no more roles than it has to, and that an owner who's
  made a gateway in the middle of their call is refused.

### Proved of the functions that decide
That the routes pass these functions the right things, and send what they return, is only tested.

About offers and requests:
- The roles of an offer are ones that the catalog has today, with just the actions that it gives them.
  They cover every requested action apart from those named as uncovered, and no role of today's
  allows any of those.
- None of those roles can be removed without losing coverage.
- A request saves just the roles that were chosen. It's refused only if there are none, one has
  changed, the day's 100 requests are used up, or it weighs more than there's room for. The counting
  and the weighing are only tested, and so is the route's refusal when memory is full.
- Security can approve anyone else's request for the 24 hours that it waits, if it lacks no consent.
  That a manager can approve is only tested.

About checks, and taking access away:
- A check is allowed exactly when an approved, unended elevation of that employee's has a role with the
  action, and that role is within its time and its idle limit. A check never keeps alive a role that
  lacks the action, and its `until` is never later than the table of risks allows. That it does keep a
  role alive, which role that is, and that `until` isn't too early, are only tested.
- After a revocation, none of the employee's elevations holds a role that the revoked one held.
  That nothing else is taken, and that it's recorded as `revoked`, is only tested.
- Ending all of someone's elevations leaves none open. That disabling them does so is only tested.
- Once a role is taken away, nobody holds it or waits for it. That changing or removing a role takes
  it away is only tested.
- Changing a team grants nothing.

About who sees what:
- Only its employee, its owners and approvers can open an elevation by its id. Anyone else gets the
  same refusal as if it didn't exist.
- Only approvers and a team's owners may list its elevations. Which ones are listed is only tested.
- Each id in a request's `counted_with` is another elevation of that same employee's, which the reader
  may open, and which is waiting, is active, or was granted and ended in the last 24 hours. That the
  figure beside it includes each one is only tested. So are which five are listed, their order, what
  each entry shows, and `counted_more`.
- An elevation is shown with `needed_later` to its employee and to approvers, and to nobody else.
  That no other field names an action of a request that an owner can't open is only tested.

### Not proved, but checked on every change to the data
- Only an administrator edits the catalog or a team. The catalog stays within its limits, and there
  are at most 200 teams.
- An administrator who makes a change is still one after it, and isn't disabled.
- Nobody who's disabled or a gateway makes a request, and whoever is made a gateway has none open.
- Nobody's open elevations grow past their limit.

### Only tested
- The routes reply with the right JSON, and each can be called only by the right ranks.
- Lists, offers and other replies don't give away another employee's requests, beyond a suggestion's
  counts and what an owner sees. Tests run the server with and without those requests, and compare all
  that an outsider is sent, but not how long it takes.
- What the service has confirmed survives crashes and races.
- Only administrators change accounts, and of two who shut each other out, one succeeds.
- Access can be taken away when memory is full. That's tried at 128M on people who have gone to each
  limit, and after 60,000 tries at logging in and out. The limit on logins, and which elevations a check
  is saved on, are only tested too.
- A role is taken from very many holders, at each of the sizes above.
- Suggestions go by when elevations ended, which is tried on random histories with outages.
- The rest of suggestions, the report on missing roles, and their limits are only tested as well. On 200
  drawn histories in which one role serves up to six systems, the report's first role saves at least
  nine tenths of what a role for any one system would.
- An offer has little risk. With the effort that an employee gets, the search matches trying every
  combination on catalogs of 40 roles and 14 actions, and on smaller ones with teams. On large ones it
  stops when that effort runs out, and can miss the best. On five tangled ones, it's held to what it
  finds today.
