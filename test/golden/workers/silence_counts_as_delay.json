{"first_day": "2027-04-01", "last_day": "2027-04-04", "misreport_percent": 0,
 "workers": [
   {"name": "Ana", "languages": ["English"], "capacity": 4, "visits_per_day": 3,
    "outages": [{"first": "2027-04-02", "last": "2027-04-04"}]},
   {"name": "Ben", "languages": ["English"], "capacity": 4, "visits_per_day": 2},
   {"name": "Cy", "languages": ["English"], "capacity": 4, "visits_per_day": 1,
    "neighborhood": "Docks", "days_off": ["2027-04-02", "2027-04-03", "2027-04-04"]}],
 "buildings": [
   {"name": "Elm", "neighborhood": "Docks",
    "addresses": [
      {"unit": "1", "language": "English", "home_percent": 100},
      {"unit": "2", "language": "English", "home_percent": 100},
      {"unit": "3", "language": "English", "home_percent": 100},
      {"unit": "4", "language": "English", "home_percent": 100}]}]}
