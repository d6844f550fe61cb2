{"first_day": "2027-04-01", "last_day": "2027-04-04", "misreport_percent": 0,
 "workers": [
   {"name": "Ana", "languages": ["English"], "capacity": 2, "visits_per_day": 1,
    "neighborhood": "North"},
   {"name": "Ben", "languages": ["English"], "capacity": 2, "visits_per_day": 1,
    "neighborhood": "South"}],
 "buildings": [
   {"name": "Fir",
    "addresses": [
      {"unit": "1", "language": "English", "home_percent": 0},
      {"unit": "2", "language": "English", "home_percent": 0}]},
   {"name": "Oak", "hand_to": {"date": "2027-04-03", "worker": "Ben"},
    "addresses": [
      {"unit": "1", "language": "English", "home_percent": 0},
      {"unit": "2", "language": "English", "home_percent": 0}]},
   {"name": "Elm", "neighborhood": "North",
    "hand_to": {"date": "2027-04-02", "worker": "Ben"},
    "addresses": [
      {"unit": "1", "language": "English", "home_percent": 0},
      {"unit": "2", "language": "English", "home_percent": 0,
       "appointment": {"date": "2027-04-03", "hour": 10}}]},
   {"name": "Ash", "neighborhood": "South",
    "addresses": [
      {"language": "English", "home_percent": 100}]}]}
