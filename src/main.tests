// These tests run the real server on a simulated network, disk and clock.
import server/scenarios { TestClient, anonymous, as_user }

with scenarios

fn with_server(scene: fn()) {
  scenarios.run(main, settings: ["DISPATCHERS=bisi:[REDACTED]"], scene)
}

fn dispatcher() -> TestClient {
  as_user("bisi").with_header("authorization", "Bearer [REDACTED]")
}

// ## The directory

test "only a dispatcher enters a landlord's hours, which have to be in order" {
  with_server(() => {
    hours = `{"hours":["08:00-12:00","14:00-17:00"],"sunday":[]}`
    expect dispatcher().put("/landlords/church", hours).body.trim() == hours
    expect anonymous().put("/landlords/church", hours).status() == 401
    for bad in [`{"hours":["08:00-12:00","11:00-17:00"]}`, `{"hours":["8-5"]}`, `{}`] {
      expect dispatcher().put("/landlords/church", bad).status() == 400
    }
  })
}
