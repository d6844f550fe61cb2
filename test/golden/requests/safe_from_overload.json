{"first_day": "2027-04-05", "last_day": "2027-04-08", "misreport_percent": 0,
 "workers": [
   {"name": "Ana", "languages": ["English"], "capacity": 8, "visits_per_day": 1,
    "neighborhood": "Docks"},
   {"name": "Ben", "languages": ["English"], "capacity": 6, "visits_per_day": 3}],
 "buildings": [
   {"name": "Oak", "neighborhood": "Docks",
    "addresses": [
      {"unit": "1", "language": "English", "home_percent": 100},
      {"unit": "2", "language": "English", "home_percent": 100},
      {"unit": "3", "language": "English", "home_percent": 100}]},
   {"name": "Elm", "neighborhood": "Docks",
    "hand_to": {"date": "2027-04-06", "worker": "Ana"},
    "addresses": [
      {"unit": "1", "language": "English", "home_percent": 100},
      {"unit": "2", "language": "English", "home_percent": 100},
      {"unit": "3", "language": "English", "home_percent": 100}]}]}
