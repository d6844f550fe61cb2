{"first_day": "2027-04-05", "last_day": "2027-04-07", "misreport_percent": 0,
 "workers": [
   {"name": "Mai", "languages": ["English", "Hmong"], "capacity": 9, "visits_per_day": 3,
    "days_off": ["2027-04-05", "2027-04-06", "2027-04-07"]},
   {"name": "Ben", "languages": ["English"], "capacity": 9, "visits_per_day": 3}],
 "buildings": [
   {"name": "Elm", "addresses": [
     {"unit": "1", "language": "English", "home_percent": 100},
     {"unit": "2", "language": "English", "home_percent": 100},
     {"unit": "3", "language": "Hmong", "home_percent": 100}]}]}
