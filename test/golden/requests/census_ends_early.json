{"first_day": "2027-04-05", "last_day": "2027-04-10", "misreport_percent": 0,
 "workers": [
   {"name": "Ana", "languages": ["English"], "capacity": 6, "visits_per_day": 1},
   {"name": "Ben", "languages": ["English"], "capacity": 6, "visits_per_day": 1}],
 "buildings": [
   {"name": "Elm", "hand_to": {"date": "2027-04-09", "worker": "Ben"},
    "addresses": [
      {"unit": "1", "language": "English", "home_percent": 100}]}]}
