{"first_day": "2027-04-05", "last_day": "2027-04-07", "misreport_percent": 0,
 "workers": [
   {"name": "Ana", "languages": ["English"], "capacity": 6, "visits_per_day": 2}],
 "buildings": [
   {"name": "Elm", "addresses": [
     {"unit": "1", "language": "English", "home_percent": 0,
      "appointment": {"date": "2027-04-06", "hour": 20},
      "phone_calls": [
        {"date": "2027-04-06", "appointment": {"date": "2027-04-07", "hour": 10}}]},
     {"unit": "2", "language": "English", "home_percent": 0,
      "appointment": {"date": "2027-04-07", "hour": 11},
      "phone_calls": [
        {"date": "2027-04-06", "appointment": {"date": "2027-04-07", "hour": 10}}]}]}]}
