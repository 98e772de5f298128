// The route that a gateway calls for each action that an employee's permanent rights don't allow.
import error
import json { Json }
import server/http { Request, Response, SignedIn }
import server/rules
import server/verbs { Verbs }
import ./access
import ./catalog { Action }
import ./checks
import ./state { database }

pub fn add_routes(edit router: http.Router<Text>) { router.write("POST /checks", check) }

data Attempt is Json { employee: Text, action: Action }
data Verdict is Json { allowed: Bool, role: Text?, until: Moment? }

fn check(caller: SignedIn<Text>, request: Request, attempt: Attempt) -> Response {
  // A repeat is checked afresh, since a stored answer could outlive the role that allowed it.
  database.write(request, rules.caller(caller).ignore_idempotency_key(), (state, tx) => {
    access.permit_gateway(tx)
    employee = error.found(tx.members.by_name(attempt.employee))
    permit = checks.check(edit state, employee.id, attempt.action, tx.now)
    http.json_of(200, Verdict {
      allowed: permit is not none,
      role: permit?.role,
      until: permit?.until,
    })
  })
}
