{
  "confirm_within_days": 7,
  "lifetime_days": 730,
  "asking": { "wait_days": 14, "max_unanswered": 2, "renew_within_days": 30 },
  "topics": {
    "news": {},
    "news/weekly": {},
    "offers": { "lifetime_days": 365 },
    "offers/partners": { "lifetime_days": 90 }
  }
}
