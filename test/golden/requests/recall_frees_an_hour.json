{"first_day": "2027-04-01", "last_day": "2027-04-03", "misreport_percent": 0,
 "workers": [
   {"name": "Ana", "languages": ["English"], "capacity": 2, "visits_per_day": 1,
    "neighborhood": "Docks"},
   {"name": "Ben", "languages": ["English"], "capacity": 2, "visits_per_day": 1,
    "neighborhood": "Hill"},
   {"name": "Cy", "languages": ["English"], "capacity": 2, "visits_per_day": 1}],
 "buildings": [
   {"name": "Elm", "neighborhood": "Hill", "hand_to": {"date": "2027-04-02", "worker": "Cy"},
    "addresses": [
      {"unit": "1", "language": "English", "home_percent": 100,
       "appointment": {"date": "2027-04-03", "hour": 10}}]},
   {"name": "Oak", "neighborhood": "Docks",
    "hand_to": {"date": "2027-04-02", "worker": "Ben"},
    "addresses": [
      {"unit": "1", "language": "English", "home_percent": 100,
       "appointment": {"date": "2027-04-03", "hour": 10}}]}]}
