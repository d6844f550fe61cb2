Day 1, 2027-04-01
  Assigned: Elm, to Ben
  Assigned: Oak, to Ana
  Worker  Tablet  Lease ends  Open  Visits  Answers  Active list
  Ana     online  2027-04-03     1       0        0  Oak #1
  Ben     online  2027-04-03     1       0        0  Elm #1
  Cy      online  2027-04-03     0       0        0  -
  Lacking an answer at the office this morning: 2

Day 2, 2027-04-02
  Recalled: Elm, from Ben, at a supervisor's request
  Waiting: Elm, for Cy
  Recalled: Oak, from Ana, at a supervisor's request
  Waiting: Oak, for Ben
  Worker  Tablet  Lease ends  Open  Visits  Answers  Active list
  Ana     online  2027-04-03     0       0        0  -
  Ben     online  2027-04-03     0       0        0  -
  Cy      online  2027-04-03     0       0        0  -
  Lacking an answer at the office this morning: 2

Day 3, 2027-04-03
  Released: Elm, from Ben
  Released: Oak, from Ana
  Handed: Elm, to Cy
  Handed: Oak, to Ben
  Worker  Tablet  Lease ends  Open  Visits  Answers  Active list
  Ana     online  2027-04-03     0       0        0  -
  Ben     online  2027-04-03     1       1        1  Oak #1
  Cy      online  2027-04-03     1       1        1  Elm #1
  Lacking an answer at the office this morning: 2

The tablets are handed in

Households counted: 2 of 2
Residents counted: 4

Still lacking an answer: 0

Conflicting interviews for a supervisor: 0

Appointments not kept: 0
