{
  "name": "2028",
  "requests": [
    {"id": "collagen", "researcher": "Haddad", "rank": 1, "accepts": ["auk-femur"],
     "needs_mg": 15, "consumes_mg": 15, "applies": [], "spoiled_by": ["glue"]}
  ]
}
