{"first_day": "2027-04-01", "last_day": "2027-04-06", "misreport_percent": 0, "lease_days": 5,
 "workers": [
   {"name": "Ana", "languages": ["English"], "capacity": 2, "visits_per_day": 1,
    "outages": [{"first": "2027-04-02", "last": "2027-04-06"}]},
   {"name": "Ben", "languages": ["English"], "capacity": 2, "visits_per_day": 1}],
 "buildings": [
   {"name": "Elm", "hand_to": {"date": "2027-04-02", "worker": "Ben"},
    "addresses": [
      {"unit": "1", "language": "English", "home_percent": 0},
      {"unit": "2", "language": "English", "home_percent": 0}]},
   {"name": "Ash",
    "addresses": [
      {"unit": "1", "language": "English", "home_percent": 100},
      {"unit": "2", "language": "English", "home_percent": 100}]},
   {"name": "Oak",
    "addresses": [
      {"language": "English", "home_percent": 0,
       "phone_calls": [
         {"date": "2027-04-03", "appointment": {"date": "2027-04-05", "hour": 10}}]}]}]}
