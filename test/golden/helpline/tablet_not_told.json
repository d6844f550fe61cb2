{"first_day": "2027-04-05", "last_day": "2027-04-09", "misreport_percent": 0,
 "workers": [
   {"name": "Ana", "languages": ["English"], "capacity": 6, "visits_per_day": 2,
    "outages": [{"first": "2027-04-06", "last": "2027-04-08"}]}],
 "buildings": [
   {"name": "Elm", "addresses": [
     {"unit": "1", "language": "English", "home_percent": 0,
      "appointment": {"date": "2027-04-07", "hour": 10},
      "phone_calls": [
        {"date": "2027-04-06", "appointment": {"date": "2027-04-09", "hour": 14}}]},
     {"unit": "2", "language": "English", "home_percent": 0,
      "phone_calls": [
        {"date": "2027-04-06", "appointment": {"date": "2027-04-08", "hour": 9}}]}]}]}
