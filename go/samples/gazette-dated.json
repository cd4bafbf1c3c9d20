{
  "Title": "The Allotment Gazette",
  "Statement": "v.3-7(1992-1996), v.8 no.1-4(1997:Jan.-Apr.), 9/10",
  "History": {
    "Periods": [
      {
        "FirstVolume": 1, "LastVolume": 7, "NumbersPerVolume": 4,
        "Dates": {"First": {"Year": 1990, "Month": 1}, "Steps": [3]}
      },
      {
        "FirstVolume": 8, "LastVolume": 8, "NumbersPerVolume": 12,
        "Dates": {"First": {"Year": 1997, "Month": 1}, "Steps": [1]}
      }
    ],
    "SpecialIssues": [
      {"Volume": 8, "First": 9, "Last": 10},
      {"Volume": 5, "First": 1, "Last": 1, "IsSupplement": true},
      {"Volume": 2, "First": 1, "Last": 1, "IsSupplement": true}
    ],
    "SpecialDates": [
      {
        "Issue": {"Volume": 2, "First": 1, "Last": 1, "IsSupplement": true},
        "Date": {"First": {"Year": 1992, "Month": 2, "Day": 14}}
      }
    ],
    "Unpublished": [{"Volume": 8, "First": 6, "Last": 6}]
  }
}
