Day 1, 2027-04-01
  Assigned: Elm, to Ana
  Waiting: 3 buildings, until a suitable worker connects and has room
  Worker  Tablet  Lease ends  Open  Visits  Answers  Active list
  Ana     online  2027-04-05     2       1        1  Elm #1 #2
  Lacking an answer at the office this morning: 6

Day 2, 2027-04-02
  Waiting: 3 buildings, until a suitable worker connects and has room
  Worker  Tablet  Lease ends  Open  Visits  Answers  Active list
  Ana     online  2027-04-05     1       0        0  Elm #2
  Lacking an answer at the office this morning: 5

Day 3, 2027-04-03
  Waiting: 3 buildings, until a suitable worker connects and has room
  Worker  Tablet  Lease ends  Open  Visits  Answers  Active list
  Ana     online  2027-04-05     1       0        0  Elm #2
  Lacking an answer at the office this morning: 5

Day 4, 2027-04-04
  Waiting: 3 buildings, until a suitable worker connects and has room
  Worker  Tablet  Lease ends  Open  Visits  Answers  Active list
  Ana     online  2027-04-05     1       1        1  Elm #2
  Lacking an answer at the office this morning: 5

Day 5, 2027-04-05
  Assigned: Oak, to Ana
  Waiting: 2 buildings, until a suitable worker connects and has room
  Worker  Tablet  Lease ends  Open  Visits  Answers  Active list
  Ana     online  2027-04-05     2       2        2  Oak #1 #2
  Lacking an answer at the office this morning: 4

The tablets are handed in

Households counted: 4 of 6
Residents counted: 8

Still lacking an answer: 2
  Ash: not visited
  Fir: not visited

Conflicting interviews for a supervisor: 0

Appointments not kept: 0
