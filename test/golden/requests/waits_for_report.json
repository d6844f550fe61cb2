{"first_day": "2027-04-05", "last_day": "2027-04-09", "misreport_percent": 0,
 "lease_days": 2,
 "workers": [
   {"name": "Ana", "languages": ["English"], "capacity": 6, "visits_per_day": 1,
    "neighborhood": "Docks", "outages": [{"first": "2027-04-06", "last": "2027-04-09"}]},
   {"name": "Ben", "languages": ["English"], "capacity": 6, "visits_per_day": 2,
    "outages": [{"first": "2027-04-07", "last": "2027-04-07"}]},
   {"name": "Cy", "languages": ["English"], "capacity": 6, "visits_per_day": 4}],
 "buildings": [
   {"name": "Elm", "neighborhood": "Docks",
    "hand_to": {"date": "2027-04-07", "worker": "Ben"},
    "addresses": [
      {"unit": "1", "language": "English", "home_percent": 100},
      {"unit": "2", "language": "English", "home_percent": 100},
      {"unit": "3", "language": "English", "home_percent": 100},
      {"unit": "4", "language": "English", "home_percent": 100}]}]}
