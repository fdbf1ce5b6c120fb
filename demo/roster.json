{
  "switchboard": "100",
  "staff": [
    {"name": "Ann", "handset": "201",
     "breaks": [{"start": "2025-03-01T12:00:00Z", "end": "2025-03-01T12:30:00Z"}]},
    {"name": "Bob", "handset": "202", "max_roles": 2,
     "standby": [{"start": "2025-01-01T08:00:00Z", "end": "2099-01-01T08:00:00Z"}]}
  ],
  "roles": [
    {"name": "Duty porter", "number": "400", "qualified": ["Ann", "Bob"],
     "shifts": [{"person": "Ann", "start": "2025-01-01T08:00:00Z", "end": "2099-01-01T08:00:00Z"}],
     "swaps": [{"id": "s1", "person": "Bob", "canceled": true,
                "start": "2025-03-02T08:00:00Z", "end": "2025-03-02T16:00:00Z"}]}
  ]
}
