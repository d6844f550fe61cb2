Day 1, 2027-04-01
  Assigned: Elm, to Ana
  Assigned: Oak, to Ana
  Assigned: Ash, to Ben
  Waiting: 1 building, until a suitable worker connects and has room
  Worker  Tablet  Lease ends  Open  Visits  Answers  Active list
  Ana     online  2027-04-01     4       0        0  Oak #1 #2
                                                     Elm #1 #2
  Ben     online  2027-04-01     4       4        4  Ash #1 #2 #3 #4
  Lacking an answer at the office this morning: 9

Day 2, 2027-04-02
  Recalled: Oak, from Ana, at a supervisor's request
  Waiting: Oak, for Ben
  Recalled: Elm, from Ana, at a supervisor's request
  Waiting: Elm, for Ben
  Assigned: Fir, to Ben
  Worker  Tablet  Lease ends  Open  Visits  Answers  Active list
  Ana     online  2027-04-02     0       0        0  -
  Ben     online  2027-04-02     1       0        0  Fir #1
  Lacking an answer at the office this morning: 5

Day 3, 2027-04-03
  Released: Oak, from Ana
  Released: Elm, from Ana
  Waiting: Oak, for Ben
  Handed: Elm, to Ben
  Worker  Tablet  Lease ends  Open  Visits  Answers  Active list
  Ana     online  2027-04-03     0       0        0  -
  Ben     online  2027-04-03     3       1        1  Elm #1 #2
                                                     Fir #1
  Lacking an answer at the office this morning: 5

Day 4, 2027-04-04
  Handed: Oak, to Ben
  Worker  Tablet  Lease ends  Open  Visits  Answers  Active list
  Ana     online  2027-04-04     0       0        0  -
  Ben     online  2027-04-04     4       1        1  Oak #1 #2
                                                     Elm #1 #2
  Lacking an answer at the office this morning: 4

Day 5, 2027-04-05
  Worker  Tablet  Lease ends  Open  Visits  Answers  Active list
  Ana     online  2027-04-05     0       0        0  -
  Ben     online  2027-04-05     3       2        2  Oak #1 #2
                                                     Elm #2
  Lacking an answer at the office this morning: 3

Day 6, 2027-04-06
  Worker  Tablet  Lease ends  Open  Visits  Answers  Active list
  Ana     online  2027-04-06     0       0        0  -
  Ben     online  2027-04-06     1       1        1  Elm #2
  Lacking an answer at the office this morning: 1

The tablets are handed in

Households counted: 9 of 9
Residents counted: 18

Still lacking an answer: 0

Conflicting interviews for a supervisor: 0

Appointments not kept: 0
