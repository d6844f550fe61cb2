{"first_day": "2027-04-01", "last_day": "2027-04-06", "misreport_percent": 0, "lease_days": 1,
 "workers": [
   {"name": "Ana", "languages": ["English"], "capacity": 4, "visits_per_day": 2,
    "neighborhood": "Docks"},
   {"name": "Ben", "languages": ["English"], "capacity": 4, "visits_per_day": 4,
    "last_hour": 20}],
 "buildings": [
   {"name": "Oak", "neighborhood": "Docks",
    "hand_to": {"date": "2027-04-02", "worker": "Ben"},
    "addresses": [
      {"unit": "1", "language": "English", "home_percent": 100,
       "appointment": {"date": "2027-04-05", "hour": 10}},
      {"unit": "2", "language": "English", "home_percent": 100,
       "appointment": {"date": "2027-04-05", "hour": 11}}]},
   {"name": "Elm", "neighborhood": "Docks",
    "hand_to": {"date": "2027-04-02", "worker": "Ben"},
    "addresses": [
      {"unit": "1", "language": "English", "home_percent": 100,
       "appointment": {"date": "2027-04-04", "hour": 10}},
      {"unit": "2", "language": "English", "home_percent": 100,
       "appointment": {"date": "2027-04-06", "hour": 10}}]},
   {"name": "Ash",
    "addresses": [
      {"unit": "1", "language": "English", "home_percent": 100},
      {"unit": "2", "language": "English", "home_percent": 100},
      {"unit": "3", "language": "English", "home_percent": 100},
      {"unit": "4", "language": "English", "home_percent": 100}]},
   {"name": "Fir",
    "addresses": [
      {"unit": "1", "language": "English", "home_percent": 100,
       "appointment": {"date": "2027-04-03", "hour": 19}}]}]}
