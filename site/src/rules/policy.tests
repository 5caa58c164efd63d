const policy = starting_policy()

test "a cost that's exactly on a threshold takes the higher route" {
  expect policy.route(4999.99)
    == Route { name: "Small purchase", level: 0, quotes: 1, signers: ["Head of Division"] }
  expect policy.route(5000) == Route {
    name: "Standard",
    level: 1,
    quotes: 2,
    signers: ["Head of Division", "Finance Officer"],
  }

  expect policy.route(0).name == "Small purchase"
  expect policy.route(9_000_000).signers.size == 5
}

test "a higher band can't lower the quotes, or ask for the same signature twice" {
  odd = Policy {
    ..policy,
    bands: [
      Band { from: 0, name: "Low", quotes: 3, signers: ["Clerk"] },
      Band { from: 10, name: "High", quotes: 1, signers: ["Clerk", "Chief"] },
    ],
  }

  expect odd.route(10) == Route { name: "High", level: 1, quotes: 3, signers: ["Clerk", "Chief"] }
}

test "the margin is rounded down, and stops short of the next band" {
  expect policy.ceiling(1000) == 1050
  expect policy.ceiling(0.39) == 0.40
  expect policy.ceiling(4900) == 4999.99
  expect policy.ceiling(5000) == 5250
}

test "a table has to start at 0 and go up" {
  (first, second) = (policy.bands[0], policy.bands[1])
  expect are_in_order([first, second])
  expect not are_in_order([second]) and not are_in_order([first, first]) and not are_in_order([])
}
