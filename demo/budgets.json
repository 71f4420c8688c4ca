{
  "ann": {"daily": 5},
  "bob": {"daily": 10, "by_day": {"2027-01-05": 1.8}},
  "scam": {"daily": 100}
}
