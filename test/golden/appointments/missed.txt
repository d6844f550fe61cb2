Day 1, 2027-04-05
  Assigned: Elm, to Ben
  Waiting: 2 buildings, until a suitable worker connects and has room
  Worker  Tablet  Lease ends  Open  Visits  Answers  Active list
  Ben     online  2027-04-06     1       1        1  Elm #1
  Lacking an answer at the office this morning: 3

Day 2, 2027-04-06
  Assigned: Oak, to Ben
  Waiting: 1 building, until a suitable worker connects and has room
  Worker  Tablet  Lease ends  Open  Visits  Answers  Active list
  Ben     online  2027-04-06     1       1        1  Oak #1
  Lacking an answer at the office this morning: 2

The tablets are handed in

Households counted: 2 of 3
Residents counted: 4

Still lacking an answer: 1
  Ash #1: not visited, appointment on 2027-04-05 at 12:00 missed

Conflicting interviews for a supervisor: 0

Appointments not kept: 2
  Oak #1: 2027-04-05 at 11:00, missed
  Ash #1: 2027-04-05 at 12:00, missed
