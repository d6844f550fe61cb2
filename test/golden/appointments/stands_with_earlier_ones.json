{"first_day": "2027-04-05", "last_day": "2027-04-05", "misreport_percent": 0,
 "workers": [
   {"name": "Ben", "languages": ["English"], "capacity": 3, "visits_per_day": 3},
   {"name": "Eva", "languages": ["Spanish"], "capacity": 3, "visits_per_day": 3}],
 "buildings": [
   {"name": "Elm", "addresses": [
     {"unit": "1", "language": "English", "home_percent": 100,
      "appointment": {"date": "2027-04-05", "hour": 10}},
     {"unit": "2", "language": "English", "home_percent": 100,
      "appointment": {"date": "2027-04-05", "hour": 10}}]},
   {"name": "Oak", "addresses": [
     {"unit": "1", "language": "English", "home_percent": 100,
      "appointment": {"date": "2027-04-05", "hour": 11}},
     {"unit": "2", "language": "Spanish", "home_percent": 100,
      "appointment": {"date": "2027-04-05", "hour": 9}}]},
   {"name": "Tower", "addresses": [
     {"unit": "1", "language": "English", "home_percent": 100,
      "appointment": {"date": "2027-04-05", "hour": 12}},
     {"unit": "2", "language": "English", "home_percent": 100},
     {"unit": "3", "language": "English", "home_percent": 100},
     {"unit": "4", "language": "English", "home_percent": 100}]}]}
