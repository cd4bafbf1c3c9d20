[
  {"Volume": 1, "First": 1, "Last": 1},
  {"Volume": 1, "First": 2, "Last": 2},
  {"Volume": 1, "First": 3, "Last": 3},
  {"Volume": 1, "First": 4, "Last": 4},
  {"Volume": 2, "First": 1, "Last": 1},
  {"Volume": 2, "First": 2, "Last": 2}
]
