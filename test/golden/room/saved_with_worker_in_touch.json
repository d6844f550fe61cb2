{"first_day": "2027-04-01", "last_day": "2027-04-05", "misreport_percent": 0,
 "workers": [
   {"name": "Ana", "languages": ["English"], "capacity": 2, "visits_per_day": 1,
    "outages": [{"first": "2027-04-02", "last": "2027-04-05"}]},
   {"name": "Ben", "languages": ["English"], "capacity": 2, "visits_per_day": 1}],
 "buildings": [
   {"name": "Elm",
    "addresses": [
      {"language": "English", "home_percent": 100,
       "appointment": {"date": "2027-04-01", "hour": 10}}]},
   {"name": "Fir",
    "addresses": [
      {"language": "English", "home_percent": 100,
       "appointment": {"date": "2027-04-01", "hour": 10}}]},
   {"name": "Oak",
    "addresses": [
      {"unit": "1", "language": "English", "home_percent": 100,
       "appointment": {"date": "2027-04-04", "hour": 10}},
      {"unit": "2", "language": "English", "home_percent": 100}]},
   {"name": "Ash", "addresses": [{"language": "English", "home_percent": 100}]},
   {"name": "Yew", "addresses": [{"language": "English", "home_percent": 100}]},
   {"name": "Bay", "addresses": [{"language": "English", "home_percent": 100}]}]}
