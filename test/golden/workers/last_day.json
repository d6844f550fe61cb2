{"first_day": "2027-04-05", "last_day": "2027-04-06", "misreport_percent": 0,
 "workers": [
   {"name": "Ana", "languages": ["English"], "capacity": 9, "visits_per_day": 1,
    "neighborhood": "Docks"},
   {"name": "Ben", "languages": ["English"], "capacity": 9, "visits_per_day": 4}],
 "buildings": [
   {"name": "Elm", "neighborhood": "Docks", "addresses": [
     {"unit": "1", "language": "English", "home_percent": 100},
     {"unit": "2", "language": "English", "home_percent": 100},
     {"unit": "3", "language": "English", "home_percent": 100},
     {"unit": "4", "language": "English", "home_percent": 100}]}]}
