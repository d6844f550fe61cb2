{"first_day": "2027-04-05", "last_day": "2027-04-08", "misreport_percent": 0,
 "workers": [
   {"name": "Ana", "languages": ["English", "Spanish"], "capacity": 6, "visits_per_day": 2,
    "neighborhood": "Docks"},
   {"name": "Ben", "languages": ["English"], "capacity": 6, "visits_per_day": 2}],
 "buildings": [
   {"name": "Oak",
    "addresses": [
      {"unit": "1", "language": "English", "home_percent": 100},
      {"unit": "2", "language": "English", "home_percent": 100}]},
   {"name": "Elm", "neighborhood": "Docks",
    "hand_to": {"date": "2027-04-05", "worker": " ben"},
    "addresses": [
      {"unit": "1", "language": "English", "home_percent": 100},
      {"unit": "2", "language": "Spanish", "home_percent": 100}]},
   {"name": "Ash", "hand_to": {"date": "2027-04-05", "worker": "Ana"},
    "addresses": [
      {"unit": "1", "language": "English", "home_percent": 100}]}]}
