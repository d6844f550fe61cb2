Day 1, 2027-04-05
  Assigned: Elm, to Ben
  Worker  Tablet  Lease ends  Open  Visits  Answers  Active list
  Mai     online  2027-04-07     0       0        0  -
  Ben     online  2027-04-07     3       2        2  Elm #1 #2 #3
  Lacking an answer at the office this morning: 3

Day 2, 2027-04-06
  Recalled: Elm, from Ben, who can't interview those left
  Worker  Tablet  Lease ends  Open  Visits  Answers  Active list
  Mai     online  2027-04-07     0       0        0  -
  Ben     online  2027-04-07     0       0        0  -
  Lacking an answer at the office this morning: 1

Day 3, 2027-04-07
  Released: Elm, from Ben
  Waiting: 1 building, until a suitable worker connects and has room
  Worker  Tablet  Lease ends  Open  Visits  Answers  Active list
  Mai     online  2027-04-07     0       0        0  -
  Ben     online  2027-04-07     0       0        0  -
  Lacking an answer at the office this morning: 1

The tablets are handed in

Households counted: 2 of 3
Residents counted: 4

Still lacking an answer: 1
  Elm #3: not visited

Conflicting interviews for a supervisor: 0

Appointments not kept: 0
