// A scene runs the real server on a simulated network, disk and clock. scenes/ has a file of them
// for each subject, with their calls in calls.tests and their set-up in company.tests.
import server/scenarios { anonymous }
import ./scenes/calls { log_in }

with scenarios

// Starts the server with nothing in it but an administrator.
pub fn with_server(admin: Str = "root", scene: fn()) {
  scenarios.run(main, settings: ["ADMIN_NAME={admin}", "ADMIN_PASSWORD={admin} password"], scene)
}

test "anyone can ask whether the server is up" {
  with_server(() => { expect anonymous().get("/healthz").status() == 200 })
}

test "every list takes a limit of 1 to 200, and the review refuses an unknown status" {
  with_server(() => {
    root = log_in("root")
    for list in ["/actions", "/roles", "/teams", "/people", "/elevations", "/review"] {
      for (limit, status) in [(0, 400), (1, 200), (200, 200), (201, 400)] {
        expect root.get("{list}?limit={limit}").status() == status
      }
    }

    expect root.get("/review?status=open").status() == 400
  })
}
