{
  "plan": {
    "terms": {
      "cutoffs": [{"hours_before": 168, "allowance_percent": 5}],
      "consent_hours_before": 72,
      "overset_percent": 3
    },
    "departments": ["kitchen"],
    "functions": {
      "Dinner": {"starts": "2027-06-12T18:00:00Z", "menu": ["beef", "fish"]}
    }
  },
  "log": [
    {"at": "2027-05-01T10:00:00Z", "function": "Dinner",
     "action": {"count": {"id": "a", "guests": 200, "meals": {"beef": 120, "fish": 60}}}},
    {"at": "2027-05-02T09:00:00Z", "function": "Dinner",
     "action": {"acknowledge": {"department": "kitchen", "revision": 1}}},
    {"at": "2027-06-07T10:00:00Z", "function": "Dinner",
     "action": {"count": {"id": "b", "guests": 192}}},
    {"at": "2027-06-10T10:00:00Z", "function": "Dinner",
     "action": {"count": {"id": "c", "guests": 205}}}
  ]
}
