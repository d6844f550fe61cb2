{
  "first_day": "2027-04-05",
  "last_day": "2027-04-22",
  "seed": 2,
  "lease_days": 4,
  "max_visits": 4,
  "misreport_percent": 30,
  "network": {"loss_percent": 15, "duplicate_percent": 10, "delay_percent": 20, "max_delay_days": 3},
  "workers": [
    {"name": "Ana", "neighborhood": "Docks", "languages": ["English", "Spanish"],
     "capacity": 16, "visits_per_day": 1, "online_percent": 80},
    {"name": "Ben", "neighborhood": "Hilltop", "languages": ["English"],
     "capacity": 12, "visits_per_day": 4, "online_percent": 80, "days_off": ["2027-04-11"]},
    {"name": "Chen", "neighborhood": "Market", "languages": ["English", "Cantonese"],
     "capacity": 12, "visits_per_day": 2, "outages": [{"first": "2027-04-06", "last": "2027-04-12"}]},
    {"name": "Dalia", "languages": ["English", "Spanish", "Cantonese"],
     "capacity": 8, "visits_per_day": 3, "first_hour": 12, "last_hour": 20, "online_percent": 60}
  ],
  "buildings": [
    {"name": "1 Pier Rd", "neighborhood": "Docks", "addresses": [
      {"unit": "A", "language": "Spanish", "residents": 4},
      {"unit": "B", "language": "English", "residents": 1},
      {"unit": "C", "language": "Spanish", "appointment": {"date": "2027-04-07", "hour": 10}}
    ]},
    {"name": "5 Pier Rd", "neighborhood": "Docks", "addresses": [
      {"unit": "1", "language": "English"},
      {"unit": "2", "language": "English", "residents": 3},
      {"unit": "3", "language": "English", "residents": 5},
      {"unit": "4", "language": "English", "appointment": {"date": "2027-04-14", "hour": 11}}
    ]},
    {"name": "8 Net Lane", "neighborhood": "Docks", "addresses": [
      {"unit": "1", "language": "English", "residents": 1},
      {"unit": "2", "language": "English"},
      {"unit": "3", "language": "English", "home_percent": 0}
    ]},
    {"name": "9 Net Lane", "neighborhood": "Docks", "addresses": [{"language": "Spanish", "residents": 6}]},
    {"name": "2 Crest Ave", "neighborhood": "Hilltop", "addresses": [{"language": "English", "residents": 4}]},
    {"name": "4 Crest Ave", "neighborhood": "Hilltop", "addresses": [
      {"unit": "1", "language": "English"},
      {"unit": "2", "language": "Hmong", "residents": 5}
    ]},
    {"name": "6 Crest Ave", "neighborhood": "Hilltop", "addresses": [
      {"language": "English", "appointment": {"date": "2027-04-08", "hour": 19}}
    ]},
    {"name": "20 Market St", "neighborhood": "Market", "addresses": [
      {"unit": "2A", "language": "Cantonese", "residents": 3},
      {"unit": "2B", "language": "Cantonese"},
      {"unit": "3A", "language": "English", "residents": 1},
      {"unit": "3B", "language": "Cantonese", "appointment": {"date": "2027-04-12", "hour": 15}}
    ]},
    {"name": "22 Market St", "neighborhood": "Market", "addresses": [
      {"unit": "1", "language": "English", "residents": 3},
      {"unit": "2", "language": "English"},
      {"unit": "3", "language": "English", "residents": 4}
    ]}
  ]
}
