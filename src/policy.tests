fn refusal(source: Str) -> Text {
  _ = parse(source) catch e { return e.message }
  "accepted"
}

test "an exception is found only for its own field and decision" {
  policy = parse(
    `{"forbidden": ["surname", "postcode"], "decisions": ["rank", "bursary"], "exceptions": `
      + `[{"field": "postcode", "decision": "bursary", "reason": "Senate"}]}`
  )
  expect policy.exception_for("postcode", "bursary")?.reason == "Senate"
  expect policy.exception_for("postcode", "rank") is none
  expect policy.exception_for("surname", "bursary") is none
}

test "a policy that would check less than it seems to is refused" {
  expect refusal(`{"forbidden": ["a"], "decisions": ["b"]}`) == "accepted"
  expect refusal(`{"forbidden": [], "decisions": ["b"]}`).contains("at least one name")
  expect refusal(`{"forbidden": ["a"], "decisions": [" "]}`).contains("can't be blank")
  expect refusal(`{"forbidden": ["a "], "decisions": ["b"]}`) == `"a " begins or ends with a space`
  expect refusal(`{"forbidden": ["a"], "decisions": ["a"]}`) == `"a" is listed twice`
  expect refusal(`{"forbidden": ["a"], "decisions": ["b"], "fields": ["c"]}`).contains("column 42")
  expect refusal(`{"forbidden": ["a"], "forbidden": ["c"], "decisions": ["b"]}`) != "accepted"
}

test "an exception has to name a listed field and a listed decision" {
  start = `{"forbidden": ["a"], "decisions": ["b"], "exceptions": [`
  expect refusal(start + `{"field": "*", "decision": "b"}]}`)
    == `an exception names "*", which isn't a forbidden field`
  expect refusal(start + `{"field": "a", "decision": "c"}]}`)
    == `an exception names "c", which isn't a decision`
  expect refusal(start + `{"field": "a"}]}`).contains("decision")
}
