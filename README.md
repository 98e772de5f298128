# Just Enough Temporary Access

A help desk service that turns a list of refused actions into a low-risk set of temporary roles.
It searches the company's role catalog for the roles, suggests the further rights that such jobs
usually need, and tells administrators which roles the catalog lacks. It's a JSON API over HTTP.

An administrator rates each action from 1 to 1,000. A set of roles is as risky as the sum of the
distinct actions that it allows. A request's **combined risk** also takes in the employee's other
requests that are waiting, are active, or were granted and ended in the last 24 hours.

| Combined risk | Approver | Lasts | A role drops away if unused for |
|-|-|-|-|
| Up to 20 | automatic | 8 hours | 2 hours |
| 21 to 100 | manager | 4 hours | 1 hour |
| Over 100 | security | 1 hour | 20 minutes |

The roles take effect through a **gateway**, which is any system of the company's that asks here
before it refuses an action. Its checks also show which roles are used, and which refusals follow.

## Running it

    stet build
    ADMIN_NAME=root ADMIN_PASSWORD='a long password' tmp/main

It listens on `HOST` and `PORT` (127.0.0.1:8080), and keeps its data in the folder `DATA` (data/).
`ADMIN_NAME` and `ADMIN_PASSWORD` add the first administrator. In another shell:

```sh
call() { curl -s -X "$2" "127.0.0.1:8080$3" -H "Authorization: Bearer $1" --json "${4:-{\}}"; echo; }
field() { sed -E "s/.*\"$1\":\"([^\"]*)\".*/\1/"; }
login() { curl -s 127.0.0.1:8080/login -d "name=$1&password=a long password" | field token; }

root=$(login root)
call $root POST /people '{"name":"ann","password":"a long password","rank":"employee"}'
call $root POST /people '{"name":"gate","password":"a long password","rank":"gateway"}'
call $root POST /actions '{"actions":[{"action":"db:read","risk":5},{"action":"db:write","risk":40},{"action":"db:drop","risk":500}]}'
call $root PUT /roles/db-writer '{"actions":["db:read","db:write"]}'
call $root PUT /roles/db-admin '{"actions":["db:read","db:write","db:drop"]}'

ann=$(login ann)
call $ann POST /offers '{"refused":["db:write","vault:open"]}'  # db-writer, but no role has vault:open
id=$(call $ann POST /elevations '{"refused":["db:write"],"reason":"Mend order 17"}' | field id)
call $root POST /elevations/$id/approve
call $(login gate) POST /checks '{"employee":"ann","action":"db:write"}'  # allowed
call $ann POST /elevations/$id/end
call $root GET /missing-roles  # a role of db:write alone would have avoided 5
```

## Routes
The ranks are `employee`, `manager`, `security`, `admin` and `gateway`. The middle three are
*approvers*: a manager approves up to 100, and the other two approve any risk. A *person* is anyone
but a gateway.

| Route | Who | What it does |
|-|-|-|
| `POST /offers` `{refused}` | a person | Shows the `basic` offer, the `suggestions`, and an `extended` offer that covers those too. Saves nothing |
| `POST /elevations` `{refused, reason, extra?}` | a person | Asks for the roles. Put the suggestions that you want in `extra` |
| `GET /elevations` | signed in | Lists your own, with the newest first |
| `GET /elevations/:id` | its employee, approvers | Shows one |
| `POST /elevations/:id/end` | its employee, approvers | Withdraws, gives back or revokes it |
| `GET /review?status=` | approvers | Lists everyone's that are `pending` (the default), `active` or `ended` |
| `POST /elevations/:id/approve`, `/deny` | approvers | Decides a pending one |
| `POST /checks` `{employee, action}` | a gateway | Says whether it's `allowed`, and records the use or the refusal |
| `GET /missing-roles` | admin | Lists the new roles that would have avoided the most excess risk |
| `GET /actions`, `/roles`, `/roles/:name` | signed in | Reads the catalog |
| `POST /actions` `{actions: [{action, risk}]}` | admin | Rates actions |
| `PUT /roles/:name` `{actions}`, `DELETE /roles/:name` | admin | Defines or removes a role |
| `GET /people`, `POST /people` `{name, password, rank}` | admin | Lists or adds accounts |
| `PUT /people/:name/rank` `{rank}`, `/password` `{password}` | admin | Changes one |
| `POST /people/:name/disable`, `/enable` | admin | Shuts one out, or lets it back in |
| `POST /login` `{name, password}`, `GET /healthz` | anyone | Gives a bearer `token`, or says that the server is up |
| `POST /logout`, `PUT /password` `{old_password, password}` | signed in | Ends the session, or changes your password |

A list has `items`, takes `?limit=` up to 200, and goes on at `?from=` its `next`. An error is
`{"error": code, "message": text}`. Send an `idempotency-key` header to retry a request safely.

## What's proved, and what's tested
**Proved,** for calls that return, and trusting the library's store:
- The roles that are chosen cover every requested action, apart from those named as uncovered, and
  no role in the catalog allows any of those. Listing the catalog's roles is only tested.
- None of the chosen roles can be removed without losing coverage.
- When a request is granted, its approval is enough for any job that the employee could piece
  together from it and their other elevations that still count. How long one counts is only tested.
- Approving fails for your own request, and for a risk that's above your rank.
- A check is allowed only by an approved, unended elevation of that employee's, whose role has the
  action and is within its time and its idle limit. That those times are set right, and that a
  granted action is allowed, is only tested.

**Checked on every change to the data:** only an administrator edits the catalog, a grant has the
right approver and is no longer than its risk allows, and what was asked for, approved or ended
isn't rewritten or erased.

**Only tested:** the routes and their JSON, who may see what, suggestions, the report on missing
roles, and surviving crashes and races. So is how little risk an offer has. The search
matches trying every combination on small catalogs. On large ones it stops after a fixed effort,
and may miss the very best.
