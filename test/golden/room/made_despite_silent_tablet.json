{"first_day": "2027-04-01", "last_day": "2027-04-08", "misreport_percent": 0, "lease_days": 4,
 "workers": [
   {"name": "Ana", "languages": ["English"], "capacity": 2, "visits_per_day": 1,
    "outages": [{"first": "2027-04-03", "last": "2027-04-07"}]},
   {"name": "Ben", "languages": ["English"], "capacity": 2, "visits_per_day": 1}],
 "buildings": [
   {"name": "Elm",
    "addresses": [
      {"unit": "1", "language": "English", "home_percent": 100,
       "appointment": {"date": "2027-04-01", "hour": 10}},
      {"unit": "2", "language": "English", "home_percent": 100,
       "appointment": {"date": "2027-04-08", "hour": 10}}]},
   {"name": "Fir",
    "addresses": [
      {"unit": "1", "language": "English", "home_percent": 100,
       "appointment": {"date": "2027-04-01", "hour": 10}},
      {"unit": "2", "language": "English", "home_percent": 100,
       "appointment": {"date": "2027-04-08", "hour": 10}}]},
   {"name": "Oak",
    "addresses": [
      {"unit": "1", "language": "English", "home_percent": 100,
       "appointment": {"date": "2027-04-05", "hour": 10}},
      {"unit": "2", "language": "English", "home_percent": 100}]}]}
