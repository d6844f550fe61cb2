{"first_day": "2027-04-01", "last_day": "2027-04-01", "misreport_percent": 0,
 "workers": [
   {"name": "Ana", "languages": ["English"], "capacity": 3, "visits_per_day": 2}],
 "buildings": [
   {"name": "Elm",
    "addresses": [
      {"language": "English", "home_percent": 100, "residents": 1},
      {"unit": "A", "language": "English", "home_percent": 0}]},
   {"name": "Oak",
    "addresses": [
      {"language": "English", "home_percent": 100}]}]}
