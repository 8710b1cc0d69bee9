{
  "forbidden": ["surname", "postcode"],
  "decisions": ["score", "rank", "bursary"],
  "exceptions": [
    {"field": "postcode", "decision": "bursary", "reason": "widening access"}
  ]
}
