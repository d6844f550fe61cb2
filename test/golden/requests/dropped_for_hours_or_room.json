{"first_day": "2027-04-01", "last_day": "2027-04-02", "misreport_percent": 0,
 "workers": [
   {"name": "Ana", "languages": ["English"], "capacity": 3, "visits_per_day": 2},
   {"name": "Ben", "languages": ["English"], "capacity": 2, "visits_per_day": 2,
    "first_hour": 12}],
 "buildings": [
   {"name": "Elm", "hand_to": {"date": "2027-04-01", "worker": "Ben"},
    "addresses": [
      {"unit": "1", "language": "English", "home_percent": 100,
       "appointment": {"date": "2027-04-02", "hour": 10}}]},
   {"name": "Oak", "hand_to": {"date": "2027-04-01", "worker": "Ben"},
    "addresses": [
      {"unit": "1", "language": "English", "home_percent": 100,
       "appointment": {"date": "2027-04-02", "hour": 13}},
      {"unit": "2", "language": "English", "home_percent": 100},
      {"unit": "3", "language": "English", "home_percent": 100}]},
   {"name": "Ash",
    "addresses": [
      {"unit": "1", "language": "English", "home_percent": 100,
       "appointment": {"date": "2027-04-02", "hour": 10}}]}]}
