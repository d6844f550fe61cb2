{"first_day": "2027-04-05", "last_day": "2027-04-08", "misreport_percent": 100,
 "workers": [
   {"name": "Ana", "languages": ["English"], "capacity": 6, "visits_per_day": 1,
    "outages": [{"first": "2027-04-06", "last": "2027-04-06"}]}],
 "buildings": [
   {"name": "Elm", "addresses": [
     {"unit": "1", "language": "English", "home_percent": 100,
      "phone_calls": [{"date": "2027-04-06", "residents": 2}]},
     {"unit": "2", "language": "English", "home_percent": 100, "residents": 1,
      "phone_calls": [{"date": "2027-04-06", "residents": 1}]},
     {"unit": "3", "language": "English", "home_percent": 100,
      "appointment": {"date": "2027-04-08", "hour": 9},
      "phone_calls": [{"date": "2027-04-07", "residents": 0}]}]}]}
