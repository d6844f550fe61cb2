{"first_day": "2027-04-01", "last_day": "2027-04-03", "misreport_percent": 0,
 "workers": [
   {"name": "Ana", "languages": ["English", "Spanish"], "capacity": 1, "visits_per_day": 1},
   {"name": "Cy", "languages": ["English", "Spanish"], "capacity": 1, "visits_per_day": 1},
   {"name": "Ben", "languages": ["English"], "capacity": 2, "visits_per_day": 1}],
 "buildings": [
   {"name": "Elm", "hand_to": {"date": "2027-04-02", "worker": "Ben"},
    "addresses": [
      {"language": "English", "home_percent": 0,
       "appointment": {"date": "2027-04-03", "hour": 10}}]},
   {"name": "Oak", "hand_to": {"date": "2027-04-02", "worker": "Ben"},
    "addresses": [
      {"language": "English", "home_percent": 0,
       "appointment": {"date": "2027-04-03", "hour": 10}}]},
   {"name": "Ash", "addresses": [{"language": "Spanish", "home_percent": 0}]},
   {"name": "Fir", "addresses": [{"language": "Spanish", "home_percent": 0}]}]}
