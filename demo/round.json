{
  "name": "2027",
  "requests": [
    {"id": "genome", "researcher": "Okafor", "rank": 1, "accepts": ["auk-femur", "auk-skull"],
     "needs_mg": 50, "consumes_mg": 50, "applies": [], "spoiled_by": ["x-ray", "glue"]},
    {"id": "radiocarbon", "researcher": "Lindqvist", "rank": 2, "accepts": ["auk-femur"],
     "needs_mg": 100, "consumes_mg": 100, "applies": [], "spoiled_by": ["glue"]},
    {"id": "microscopy", "researcher": "Tanaka", "rank": 3, "accepts": ["auk-femur", "auk-skull"],
     "needs_mg": 120, "consumes_mg": 0, "applies": [], "spoiled_by": ["gold coat"]},
    {"id": "isotopes", "researcher": "Moreau", "rank": 4, "accepts": ["auk-femur"],
     "needs_mg": 20, "consumes_mg": 12, "applies": [], "spoiled_by": ["glue"]},
    {"id": "proteins", "researcher": "Haddad", "rank": 5, "accepts": ["auk-femur", "auk-skull"],
     "needs_mg": 60, "consumes_mg": 60, "applies": [], "spoiled_by": ["glue"]},
    {"id": "stomata", "researcher": "Silva", "rank": 6, "accepts": ["olive-leaf"],
     "needs_mg": 6, "consumes_mg": 0, "applies": ["gold coat"], "spoiled_by": []}
  ]
}
