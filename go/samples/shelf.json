[
  {"Volume": 8, "First": 9, "Last": 10},
  {"Volume": 7, "First": 1, "Last": 1},
  {"Volume": 7, "First": 2, "Last": 2},
  {"Volume": 7, "First": 3, "Last": 3},
  {"Volume": 7, "First": 4, "Last": 4},
  {"Volume": 8, "First": 1, "Last": 1},
  {"Volume": 8, "First": 2, "Last": 2}
]
