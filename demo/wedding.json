{
  "plan": {
    "terms": {
      "cutoffs": [
        {"hours_before": 336, "allowance_percent": 10},
        {"hours_before": 168, "allowance_percent": 5},
        {"hours_before": 72, "allowance_percent": 0}
      ],
      "consent_hours_before": 72,
      "overset_percent": 2.5
    },
    "departments": ["kitchen", "service", "billing"],
    "functions": {
      "Dinner": {"starts": "2027-06-12T18:00:00Z", "menu": ["beef", "fish", "vegan"]},
      "Brunch": {"starts": "2027-06-13T11:00:00Z"}
    }
  },
  "log": [
    {"at": "2027-05-01T10:00:00Z", "function": "Dinner",
     "action": {"count": {"id": "d1", "guests": 200, "meals": {"beef": 100, "fish": 60, "vegan": 10}}}},
    {"at": "2027-05-01T10:00:00Z", "function": "Brunch",
     "action": {"count": {"id": "b1", "guests": 80}}},
    {"at": "2027-05-31T09:00:00Z", "function": "Dinner",
     "action": {"count": {"id": "d2", "guests": 188, "meals": {"beef": 100, "fish": 60, "vegan": 10}}}},
    {"at": "2027-06-02T09:00:00Z", "function": "Dinner",
     "action": {"count": {"id": "d3", "guests": 176, "meals": {"beef": 98, "fish": 60, "vegan": 12}}}},
    {"at": "2027-06-02T15:00:00Z", "function": "Dinner",
     "action": {"acknowledge": {"department": "service", "revision": 3}}},
    {"at": "2027-06-08T12:00:00Z", "function": "Brunch",
     "action": {"count": {"id": "b2", "guests": 77}}},
    {"at": "2027-06-09T19:00:00Z", "function": "Dinner",
     "action": {"count": {"id": "d4", "guests": 184, "meals": {"beef": 104, "fish": 62, "vegan": 12}}}},
    {"at": "2027-06-09T20:00:00Z", "function": "Dinner", "action": {"accept": "d4"}},
    {"at": "2027-06-09T20:05:00Z", "function": "Dinner",
     "action": {"acknowledge": {"department": "kitchen", "revision": 5}}},
    {"at": "2027-06-10T07:00:00Z", "function": "Dinner",
     "action": {"count": {"id": "d5", "guests": 220, "meals": {"beef": 130, "fish": 62, "vegan": 12}}}},
    {"at": "2027-06-10T07:30:00Z", "function": "Dinner", "action": {"decline": "d5"}},
    {"at": "2027-06-10T08:00:00Z", "function": "Dinner",
     "action": {"count": {"id": "d6", "guests": 190, "meals": {"beef": 104, "fish": 62, "vegan": 18}}}}
  ]
}
