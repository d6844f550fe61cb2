{"first_day": "2027-04-05", "last_day": "2027-04-08", "misreport_percent": 0,
 "workers": [
   {"name": "Ana", "languages": ["English"], "capacity": 2, "visits_per_day": 2}],
 "buildings": [
   {"name": "Elm", "addresses": [
     {"unit": "1", "language": "English", "home_percent": 100},
     {"unit": "2", "language": "Somali", "home_percent": 0,
      "phone_calls": [{"date": "2027-04-06", "residents": 5}]},
     {"unit": "3", "language": "English", "home_percent": 0,
      "phone_calls": [
        {"date": "2027-04-06", "appointment": {"date": "2027-04-07", "hour": 10}}]}]}]}
