import ./traits { Variety }

fn after(variety: Variety, seasons: [Int]) -> Clump {
  var clump = Clump(variety.traits(), :inherited)
  for fresh in seasons { clump.grow(fresh) }
  clump
}

test "under the same sand, a climber has growth to spare and a spreader has none" {
  expect after(:ladder, [80]).last_growth == Growth { burial: 80, climbing: 4, spreading: 3 }
  expect after(:lace, [80]).last_growth == Growth { burial: 80, climbing: 7, spreading: 0 }
}

test "under light sand, a spreader adds more shoots than a climber" {
  expect after(:lace, [40]).shoots == 19
  expect after(:ladder, [40]).shoots == 17
}

test "sand that a clump couldn't climb through is still there next season" {
  expect after(:lace, [80]).cover == 10
  expect after(:lace, [80, 35]).last_growth == Growth { burial: 45, climbing: 5, spreading: 4 }
}

test "heavy sand smothers a spreader, and feeds a climber" {
  expect not after(:lace, [120]).is_smothered() and after(:lace, [121]).is_smothered()
  expect after(:ladder, [181, 181, 181]) is Clump { vigor: 100, cover: 0, .. }
}

test "a plug starves in its fourth season without sand" {
  expect after(:ladder, [0, 0, 0]).vigor == 12
  expect after(:ladder, [0, 0, 0, 0]).is_starved()
}

test "a thrifty clump gains on a ration that weakens another" {
  expect after(:patience, [24]).vigor == 75
  expect after(:ladder, [24]).vigor == 53
}

test "the parent keeps the odd shoot" {
  var parent = after(:lace, [40])
  piece = parent.split(:division)
  expect (parent.shoots, piece.shoots) == (10, 9)
}

test "a clump's prospect goes by how much sand is coming" {
  weak = after(:lace, [0, 0, 0])
  expect [0, 20, 40, 200].map(fresh => weak.prospect(fresh))
    == [:starve, :weaken, :thrive, :smother]
}

test "having its roots blown bare costs a clump more than going without" {
  expect [0, -1].map(fresh => after(:ladder, [fresh]).vigor) == [44, 38]
}

test "a withered clump holds back less wind" {
  expect after(:ladder, []).drag() == 44 and after(:ladder, [0]).drag() == 41
}
