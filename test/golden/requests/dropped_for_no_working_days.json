{"first_day": "2027-04-01", "last_day": "2027-04-08", "misreport_percent": 0,
 "workers": [
   {"name": "Ben", "languages": ["English"], "capacity": 10, "visits_per_day": 1,
    "days_off": ["2027-04-02", "2027-04-03", "2027-04-04", "2027-04-05", "2027-04-06",
    "2027-04-07", "2027-04-08"], "outages": [{"first": "2027-04-02", "last": "2027-04-08"}]},
   {"name": "Ana", "languages": ["English"], "capacity": 10, "visits_per_day": 1,
    "neighborhood": "North", "days_off": ["2027-04-03", "2027-04-04", "2027-04-05",
    "2027-04-06", "2027-04-07", "2027-04-08"]},
   {"name": "Cy", "languages": ["English"], "capacity": 10, "visits_per_day": 1}],
 "buildings": [
   {"name": "Elm", "neighborhood": "North",
    "hand_to": {"date": "2027-04-02", "worker": "Ben"},
    "addresses": [
      {"unit": "1", "language": "English", "home_percent": 100},
      {"unit": "2", "language": "English", "home_percent": 100},
      {"unit": "3", "language": "English", "home_percent": 100},
      {"unit": "4", "language": "English", "home_percent": 100}]}]}
