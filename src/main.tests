// A scene runs the real server on a simulated network, disk and clock. scenes/ has a file of them
// for each subject, with their calls in calls.tests and their set-up in company.tests.
import server/scenarios

with scenarios

// Starts the server with nothing in it but an administrator.
pub fn with_server(admin: Str = "root", scene: fn()) {
  scenarios.run(main, settings: ["ADMIN_NAME={admin}", "ADMIN_PASSWORD={admin} password"], scene)
}
