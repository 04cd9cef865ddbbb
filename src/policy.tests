// The tests of generated policies go by the fields that one is written with, so they cover a field
// that's added later.
import json

fn written(policy: Policy) -> json.Tree {
  json.Tree.read_json(json.encode(policy)) else panic("that's JSON")
}

test "a policy's JSON says when there's no limit on distance, and reads back" (policy: Policy) {
  expect (written(policy).get("max_distance") is some(:null)) == (policy.max_distance is none)
  expect json.decode_strict<Policy>(json.encode(policy)) == policy
}

test "no field of a policy can be left out, except through_marketplace" (policy: Policy) {
  whole = written(policy)
  for field in whole.root().entries() {
    if field.name == "through_marketplace" { continue }
    var rest = copy whole
    expect rest.remove(field.name) is not none
    expect json.try_decode<Policy>(rest.json()) is none
  }
}

test "a policy has the same defaults in JSON as in Stet" {
  text = `{"max_days":30,"max_distance":null,"free_distance":0,"distance_rate":0,"reasons":{}}`
  expect json.decode_strict<Policy>(text) == Policy {
    max_days: 30,
    max_distance: none,
    free_distance: 0,
    distance_rate: 0,
    reasons: Map(),
  }
}
