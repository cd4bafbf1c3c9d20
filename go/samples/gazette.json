{
  "Title": "The Allotment Gazette",
  "Statement": "v.3-7, v.8 no.1-4, 9/10",
  "History": {
    "Periods": [
      {"FirstVolume": 1, "LastVolume": 7, "NumbersPerVolume": 4},
      {"FirstVolume": 8, "LastVolume": 8, "NumbersPerVolume": 12}
    ],
    "SpecialIssues": [
      {"Volume": 8, "First": 9, "Last": 10},
      {"Volume": 5, "First": 1, "Last": 1, "IsSupplement": true}
    ],
    "Unpublished": [{"Volume": 8, "First": 6, "Last": 6}]
  }
}
