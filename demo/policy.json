{
  "confirm_within_days": 7,
  "lifetime_days": 730,
  "topics": {
    "news": {},
    "news/weekly": {},
    "offers": { "lifetime_days": 365 },
    "offers/partners": { "lifetime_days": 90 }
  }
}
