{
  "Title": "The Beekeepers' Bulletin",
  "Statement": "v.1, v.2 no.1-2",
  "History": {
    "Periods": [
      {"FirstVolume": 1, "LastVolume": 1, "NumbersPerVolume": 4},
      {"FirstVolume": 2, "LastVolume": 2, "NumbersPerVolume": 2}
    ],
    "StillComingOut": [2]
  }
}
