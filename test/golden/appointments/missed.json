{"first_day": "2027-04-05", "last_day": "2027-04-06", "misreport_percent": 0,
 "workers": [
   {"name": "Ben", "languages": ["English"], "capacity": 1, "visits_per_day": 3}],
 "buildings": [
   {"name": "Elm", "addresses": [
     {"unit": "1", "language": "English", "home_percent": 100,
      "appointment": {"date": "2027-04-05", "hour": 10}}]},
   {"name": "Oak", "addresses": [
     {"unit": "1", "language": "English", "home_percent": 100,
      "appointment": {"date": "2027-04-05", "hour": 11}}]},
   {"name": "Ash", "addresses": [
     {"unit": "1", "language": "English", "home_percent": 100,
      "appointment": {"date": "2027-04-05", "hour": 12}}]}]}
