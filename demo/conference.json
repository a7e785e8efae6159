{
  "plan": {
    "calendar": {"zone": "America/New_York", "holidays": ["2027-05-31"]},
    "terms": {
      "cutoffs": [
        {"business_days_before": 10, "by": "17:00", "allowance_percent": 10},
        {"business_days_before": 3, "by": "12:00", "allowance_percent": 0}
      ],
      "consent_business_days_before": 3,
      "consent_by": "12:00"
    },
    "departments": ["kitchen"],
    "functions": {
      "Lunch": {"starts": "2027-06-14T12:00:00-04:00"},
      "Coffee": {"starts": "2027-06-14T15:00:00-04:00", "terms": {
        "cutoffs": [{"hours_before": 48, "allowance_percent": 20}], "consent_hours_before": 4
      }}
    }
  },
  "log": [
    {"at": "2027-03-01T10:00:00-05:00", "function": "Lunch",
     "action": {"count": {"id": "a", "guests": 200}}},
    {"at": "2027-05-29T10:00:00-04:00", "function": "Lunch",
     "action": {"count": {"id": "b", "guests": 185}}}
  ]
}
