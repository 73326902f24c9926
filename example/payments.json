[
  {"paid": ["ann"], "unpaid": ["bo2"]},
  {"paid": ["cy"]}
]
