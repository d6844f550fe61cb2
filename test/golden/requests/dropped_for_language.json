{"first_day": "2027-04-05", "last_day": "2027-04-07", "misreport_percent": 0,
 "workers": [
   {"name": "Ana", "languages": ["English", "Spanish"], "capacity": 6, "visits_per_day": 1,
    "neighborhood": "Docks"},
   {"name": "Ben", "languages": ["English"], "capacity": 6, "visits_per_day": 1}],
 "buildings": [
   {"name": "Elm", "neighborhood": "Docks",
    "hand_to": {"date": "2027-04-05", "worker": "Ben"},
    "addresses": [
      {"unit": "1", "language": "Spanish", "home_percent": 100},
      {"unit": "2", "language": "Spanish", "home_percent": 100}]},
   {"name": "Oak", "hand_to": {"date": "2027-04-06", "worker": "Ana"},
    "addresses": [
      {"unit": "1", "language": "Somali", "home_percent": 100,
       "phone_calls": [{"date": "2027-04-06", "residents": 4}]}]}]}
