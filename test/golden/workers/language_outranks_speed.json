{"first_day": "2027-04-05", "last_day": "2027-04-07", "misreport_percent": 0,
 "workers": [
   {"name": "Mai", "languages": ["English", "Hmong"], "capacity": 9, "visits_per_day": 1},
   {"name": "Ben", "languages": ["English"], "capacity": 9, "visits_per_day": 4}],
 "buildings": [
   {"name": "Elm", "addresses": [
     {"unit": "1", "language": "English", "home_percent": 100},
     {"unit": "2", "language": "English", "home_percent": 100},
     {"unit": "3", "language": "English", "home_percent": 100},
     {"unit": "4", "language": "English", "home_percent": 100},
     {"unit": "5", "language": "Hmong", "home_percent": 100}]}]}
