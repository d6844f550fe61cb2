Day 1, 2027-04-01
  Assigned: Elm, to Ana
  Assigned: Oak, to Cy
  Waiting: 2 buildings, until a suitable worker connects and has room
  Worker  Tablet  Lease ends  Open  Visits  Answers  Active list
  Ana     online  2027-04-03     1       0        0  Elm
  Cy      online  2027-04-03     1       0        0  Oak
  Ben     online  2027-04-03     0       0        0  -
  Lacking an answer at the office this morning: 4

Day 2, 2027-04-02
  Recalled: Elm, from Ana, at a supervisor's request
  Waiting: Elm, for Ben
  Waiting: Oak, for Ben
  Assigned: Ash, to Ana
  Waiting: 1 building, until a suitable worker connects and has room
  Worker  Tablet  Lease ends  Open  Visits  Answers  Active list
  Ana     online  2027-04-03     1       1        0  Ash
  Cy      online  2027-04-03     1       0        0  Oak
  Ben     online  2027-04-03     0       0        0  -
  Lacking an answer at the office this morning: 4

Day 3, 2027-04-03
  Released: Elm, from Ana
  Handed: Elm, to Ben
  Waiting: Oak, for Ben
  Waiting: 1 building, until a suitable worker connects and has room
  Worker  Tablet  Lease ends  Open  Visits  Answers  Active list
  Ana     online  2027-04-03     1       1        0  Ash
  Cy      online  2027-04-03     1       1        1  Oak
  Ben     online  2027-04-03     1       1        1  Elm
  Lacking an answer at the office this morning: 4

The tablets are handed in

Households counted: 2 of 4
Residents counted: 4

Still lacking an answer: 2
  Ash: nobody home at 2 visits
  Fir: not visited

Conflicting interviews for a supervisor: 0

Appointments not kept: 0
