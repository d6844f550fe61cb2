{"first_day": "2027-04-05", "last_day": "2027-04-08", "misreport_percent": 0, "lease_days": 1,
 "workers": [
   {"name": "Ben", "languages": ["English"], "capacity": 2, "visits_per_day": 1}],
 "buildings": [
   {"name": "Elm", "addresses": [
     {"unit": "1", "language": "English", "home_percent": 100,
      "appointment": {"date": "2027-04-08", "hour": 10}}]},
   {"name": "Oak", "addresses": [
     {"unit": "1", "language": "Somali", "home_percent": 100},
     {"unit": "2", "language": "Somali", "home_percent": 100}]}]}
