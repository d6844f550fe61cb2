{"first_day": "2027-04-01", "last_day": "2027-04-04", "misreport_percent": 0, "lease_days": 2,
 "network": {"loss_percent": 100},
 "workers": [
   {"name": "Ana", "languages": ["English"], "capacity": 3, "visits_per_day": 1}],
 "buildings": [
   {"name": "Elm",
    "addresses": [
      {"unit": "1", "language": "English", "home_percent": 100},
      {"unit": "2", "language": "English", "home_percent": 100},
      {"unit": "3", "language": "English", "home_percent": 100}]}]}
