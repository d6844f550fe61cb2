{"first_day": "2027-04-01", "last_day": "2027-04-05", "misreport_percent": 0, "lease_days": 1,
 "workers": [
   {"name": "Ana", "languages": ["English"], "capacity": 3, "visits_per_day": 3}],
 "buildings": [
   {"name": "Fir",
    "addresses": [
      {"unit": "1", "language": "English", "home_percent": 100,
       "appointment": {"date": "2027-04-01", "hour": 10}},
      {"unit": "2", "language": "English", "home_percent": 100,
       "appointment": {"date": "2027-04-05", "hour": 10}}]},
   {"name": "Oak",
    "addresses": [
      {"unit": "1", "language": "English", "home_percent": 100},
      {"unit": "2", "language": "English", "home_percent": 100},
      {"unit": "3", "language": "English", "home_percent": 100}]},
   {"name": "Ash",
    "addresses": [
      {"unit": "1", "language": "English", "home_percent": 100},
      {"unit": "2", "language": "English", "home_percent": 100}]}]}
