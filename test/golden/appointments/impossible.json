{"first_day": "2027-04-05", "last_day": "2027-04-06", "misreport_percent": 0,
 "workers": [
   {"name": "Ben", "languages": ["English"], "capacity": 9, "visits_per_day": 3}],
 "buildings": [
   {"name": "Elm", "addresses": [
     {"unit": "1", "language": "English", "home_percent": 100},
     {"unit": "2", "language": "English", "home_percent": 100,
      "appointment": {"date": "2027-04-05", "hour": 10}},
     {"unit": "3", "language": "English", "home_percent": 100,
      "appointment": {"date": "2027-04-06", "hour": 20}}]}]}
