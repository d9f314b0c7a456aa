{
  "treatments": ["x-ray", "glue", "mercury", "gold coat"],
  "specimens": [
    {"id": "auk-femur", "remaining_mg": 5200, "reserve_mg": 5000, "cut_waste_mg": 15, "treatments": []},
    {"id": "auk-skull", "remaining_mg": 9400, "reserve_mg": 9000, "cut_waste_mg": 25, "treatments": ["glue"]},
    {"id": "olive-leaf", "remaining_mg": 310, "reserve_mg": 300, "cut_waste_mg": 1, "treatments": ["mercury"]}
  ],
  "leftovers": [
    {"id": "2019/4", "specimen": "auk-femur", "mass_mg": 30, "treatments": ["x-ray"]}
  ],
  "past_rounds": ["2019"]
}
