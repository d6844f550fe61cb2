{"first_day": "2027-04-05", "last_day": "2027-04-08", "misreport_percent": 0,
 "workers": [
   {"name": "Ana", "languages": ["English"], "capacity": 6, "visits_per_day": 1,
    "neighborhood": "Docks", "outages": [{"first": "2027-04-06", "last": "2027-04-06"}]},
   {"name": "Mai", "languages": ["English"], "capacity": 6, "visits_per_day": 1,
    "neighborhood": "Hill"},
   {"name": "Ben", "languages": ["English"], "capacity": 2, "visits_per_day": 1,
    "last_hour": 20}],
 "buildings": [
   {"name": "Elm", "neighborhood": "Docks", "addresses": [
     {"unit": "1", "language": "English", "home_percent": 0,
      "phone_calls": [
        {"date": "2027-04-06", "appointment": {"date": "2027-04-08", "hour": 18}}]}]},
   {"name": "Oak", "neighborhood": "Hill", "addresses": [
     {"unit": "1", "language": "English", "home_percent": 0,
      "phone_calls": [
        {"date": "2027-04-06", "appointment": {"date": "2027-04-08", "hour": 19}}]},
     {"unit": "2", "language": "English", "home_percent": 0,
      "appointment": {"date": "2027-04-07", "hour": 9}}]},
   {"name": "Ash", "neighborhood": "Hill", "addresses": [
     {"unit": "1", "language": "English", "home_percent": 0,
      "phone_calls": [
        {"date": "2027-04-06", "appointment": {"date": "2027-04-08", "hour": 20}}]},
     {"unit": "2", "language": "English", "home_percent": 0},
     {"unit": "3", "language": "English", "home_percent": 0}]}]}
