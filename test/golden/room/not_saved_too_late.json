{"first_day": "2027-04-01", "last_day": "2027-04-05", "misreport_percent": 0,
 "workers": [
   {"name": "Ana", "languages": ["English"], "capacity": 2, "visits_per_day": 2}],
 "buildings": [
   {"name": "Elm",
    "addresses": [
      {"unit": "1", "language": "English", "home_percent": 100,
       "appointment": {"date": "2027-04-01", "hour": 10}},
      {"unit": "2", "language": "English", "home_percent": 100,
       "appointment": {"date": "2027-04-05", "hour": 10}}]},
   {"name": "Oak",
    "addresses": [
      {"unit": "1", "language": "English", "home_percent": 100,
       "appointment": {"date": "2027-04-05", "hour": 11}},
      {"unit": "2", "language": "English", "home_percent": 100}]},
   {"name": "Ash", "addresses": [{"language": "English", "home_percent": 100}]},
   {"name": "Fir", "addresses": [{"language": "English", "home_percent": 100}]}]}
