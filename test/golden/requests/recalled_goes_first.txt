Day 1, 2027-04-01
  Assigned: Elm, to Ana
  Assigned: Ash, to Ben
  Waiting: 2 buildings, until a suitable worker connects and has room
  Worker  Tablet  Lease ends  Open  Visits  Answers  Active list
  Ana     online  2027-04-04     2       1        0  Elm #1 #2
  Ben     online  2027-04-04     1       1        1  Ash
  Lacking an answer at the office this morning: 7

Day 2, 2027-04-02
  Recalled: Elm, from Ana, at a supervisor's request
  Waiting: Elm, for Ben
  Assigned: Fir, to Ana
  Waiting: 1 building, until a suitable worker connects and has room
  Worker  Tablet  Lease ends  Open  Visits  Answers  Active list
  Ana     online  2027-04-04     2       1        0  Fir #1 #2
  Ben     online  2027-04-04     0       0        0  -
  Lacking an answer at the office this morning: 6

Day 3, 2027-04-03
  Released: Elm, from Ana
  Waiting: Oak, for Ben
  Handed: Elm, to Ben
  Worker  Tablet  Lease ends  Open  Visits  Answers  Active list
  Ana     online  2027-04-04     2       1        0  Fir #1 #2
  Ben     online  2027-04-04     2       1        1  Elm #1 #2
  Lacking an answer at the office this morning: 6

Day 4, 2027-04-04
  Waiting: Oak, for Ben
  Worker  Tablet  Lease ends  Open  Visits  Answers  Active list
  Ana     online  2027-04-04     2       1        0  Fir #1 #2
  Ben     online  2027-04-04     1       1        0  Elm #1
  Lacking an answer at the office this morning: 5

The tablets are handed in

Households counted: 2 of 7
Residents counted: 4

Still lacking an answer: 5
  Fir #1: nobody home at 2 visits
  Fir #2: nobody home at 1 visit
  Oak #1: not visited
  Oak #2: not visited
  Elm #1: nobody home at 2 visits

Conflicting interviews for a supervisor: 0

Appointments not kept: 0
