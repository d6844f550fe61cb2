{
  "first_day": "2027-04-05",
  "last_day": "2027-04-09",
  "lease_days": 2,
  "misreport_percent": 50,
  "workers": [
    {"name": "Ana", "neighborhood": "Docks", "languages": ["English", "Spanish"],
     "capacity": 6, "visits_per_day": 1, "outages": [{"first": "2027-04-06", "last": "2027-04-07"}]},
    {"name": "Ben", "languages": ["English", "Spanish"], "capacity": 6, "visits_per_day": 1}
  ],
  "buildings": [
    {"name": "12 Elm St", "neighborhood": "Docks", "addresses": [
      {"unit": "1", "language": "English", "residents": 3, "home_percent": 100},
      {"unit": "2", "language": "English", "residents": 1, "home_percent": 100},
      {"unit": "3", "language": "Spanish", "appointment": {"date": "2027-04-08", "hour": 16}}
    ]},
    {"name": "3 Oak Rd", "addresses": [{"language": "English", "home_percent": 0}]}
  ]
}
