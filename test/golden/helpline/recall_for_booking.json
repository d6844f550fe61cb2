{"first_day": "2027-04-05", "last_day": "2027-04-08", "misreport_percent": 0,
 "workers": [
   {"name": "Ana", "languages": ["English"], "capacity": 6, "visits_per_day": 1,
    "neighborhood": "Docks"},
   {"name": "Ben", "languages": ["English"], "capacity": 6, "visits_per_day": 1,
    "last_hour": 20}],
 "buildings": [
   {"name": "Elm", "neighborhood": "Docks", "addresses": [
     {"unit": "1", "language": "English", "home_percent": 0,
      "phone_calls": [
        {"date": "2027-04-06", "appointment": {"date": "2027-04-08", "hour": 19}},
        {"date": "2027-04-05", "appointment": {"date": "2027-04-06", "hour": 21}}]}]},
   {"name": "Oak", "neighborhood": "Docks", "addresses": [
     {"unit": "1", "language": "English", "home_percent": 0,
      "phone_calls": [
        {"date": "2027-04-07", "appointment": {"date": "2027-04-08", "hour": 18}}]}]}]}
