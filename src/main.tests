// These tests run the real server on a simulated network, disk and clock.
import server/scenarios { TestClient, anonymous, as_user }

with scenarios

const operator_token = "a-token-that-is-only-for-tests"

fn with_server(scene: fn()) {
  scenarios.run(main, settings: ["OPERATOR_TOKENS=olga:{operator_token}"], scene)
}

fn operator() -> TestClient {
  as_user("olga").with_header("authorization", "Bearer {operator_token}")
}

// The grid has 2,048 points, of a byte each.
fn setup_json(nodes: Int, min_nodes: Int = 1) -> Text {
  `{"name":"quarks","grid":[4,4,4,32],"bytes_per_point":1,`
    + "\"nodes\":{nodes},\"min_nodes\":{min_nodes}}"
}

test "only an operator can create a simulation" {
  with_server(() => {
    expect anonymous().post("/simulations", setup_json(4)).status() == 401
    expect operator().post("/simulations", setup_json(4)).status() == 201
  })
}

test "a setup that could never be arranged is refused" {
  with_server(() => {
    for body in [setup_json(3), setup_json(0), setup_json(8192), setup_json(4, min_nodes: 5)] {
      expect operator().post("/simulations", body).status() == 400
    }

    for grid in ["4,4,4", "4,4,4,0", "4,4,4,4,4"] {
      expect operator().post("/simulations", setup_json(4).replace("4,4,4,32", grid)).status()
        == 400
    }
  })
}
