fn refusal(source: Str) -> Text {
  _ = parse(source) catch e { return e.message }
  "accepted"
}

test "an exception is found only for its own field and decision" {
  policy = parse(
    `{"forbidden": ["surname", "postcode"], "decisions": ["rank", "bursary"], "exceptions": `
      + `[{"field": "postcode", "decision": "bursary", "reason": "Senate"}]}`
  )
  expect policy.exception_for("postcode", "bursary", "s.py")?.reason == "Senate"
  expect policy.exception_for("postcode", "rank", "s.py") is none
  expect policy.exception_for("surname", "bursary", "s.py") is none
}

test "a policy that would check less than it seems to is refused" {
  expect refusal(`{"forbidden": ["a"], "decisions": ["b"]}`) == "accepted"
  expect refusal(`{"forbidden": [], "decisions": ["b"]}`).contains("at least one name")
  expect refusal(`{"forbidden": ["a"], "decisions": [" "]}`).contains("can't be blank")
  expect refusal(`{"forbidden": ["a "], "decisions": ["b"]}`) == `"a " begins or ends with a space`
  expect refusal(`{"forbidden": ["a"], "decisions": ["a"]}`) == `"a" is listed twice`
  expect refusal(`{"forbidden": ["a"], "decisions": ["b"], "fields": ["c"]}`).contains("column 42")
  expect refusal(`{"forbidden": ["a"], "forbidden": ["c"], "decisions": ["b"]}`) != "accepted"
}

test "an exception has to name a listed field and a listed decision" {
  start = `{"forbidden": ["a"], "decisions": ["b"], "exceptions": [`
  expect refusal(start + `{"field": "*", "decision": "b"}]}`)
    == `an exception names "*", which isn't a forbidden field`
  expect refusal(start + `{"field": "a", "decision": "c"}]}`)
    == `an exception names "c", which isn't a decision`
  expect refusal(start + `{"field": "a"}]}`).contains("decision")
}

fn script_refusal(script: Str) -> Text {
  start = `{"forbidden": ["a"], "decisions": ["b"], "exceptions": [`
  refusal(start + `{"field": "a", "decision": "b", "script": ` + script + "}]}")
}

test "an exception's script has a plain name" {
  expect script_refusal(`"x.py"`) == "accepted"
  expect script_refusal(`"office/x.py"`) == `the script "office/x.py" has a folder in its name`
  expect script_refusal(each(`"office\\x.py"`, `"./x.py"`, `"."`, `".."`))
    .ends_with("has a folder in its name")
  expect script_refusal(each(`""`, `" "`)).contains("can't be blank")
  expect script_refusal(`"x.py "`) == `"x.py " begins or ends with a space`
  expect script_refusal("null") == "an exception's script can't be null"
  expect script_refusal(`["x.py"]`) != "accepted"
}

fn input_refusal(inputs: Str) -> Text {
  refusal(`{"forbidden": ["a"], "decisions": ["b"], "inputs": [` + inputs + "]}")
}

test "an input has a plain name, and columns that differ" {
  expect input_refusal("") == "accepted"
  expect input_refusal(`{"file": "x", "columns": ["A", "b"]}, {"file": "X", "columns": ["A"]}`)
    == "accepted"
  expect input_refusal(`{"file": "x", "columns": ["a"]}, {"file": "x", "columns": ["a"]}`)
    == `the file "x" is listed twice`
  expect input_refusal(`{"file": "x", "columns": ["id", "a", "ID"]}`)
    == `the column "ID" of "x" is listed twice`
  expect input_refusal(`{"file": "` + each("data/x", `data\\x`, "..") + `", "columns": ["a"]}`)
    .ends_with("has a folder in its name")
  expect input_refusal(`{"file": "x", "columns": []}`).contains("at least one name")
  expect input_refusal(`{"file": "x"}`).contains("columns")
  expect input_refusal(`{"file": "x", "columns": ["a"], "sheet": "UG"}`) != "accepted"
  expect input_refusal(`{"file": "", "columns": ["a"]}`).contains("can't be blank")
  expect input_refusal(`{"file": "x", "columns": [" "]}`).contains("can't be blank")
  expect input_refusal(`{"file": "x ", "columns": ["a"]}`) == `"x " begins or ends with a space`
  expect input_refusal(`{"file": "x", "columns": [" a"]}`) == `" a" begins or ends with a space`
}
