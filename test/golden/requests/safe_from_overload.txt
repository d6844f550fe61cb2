Day 1, 2027-04-05
  Assigned: Oak, to Ana
  Assigned: Elm, to Ana
  Worker  Tablet  Lease ends  Open  Visits  Answers  Active list
  Ana     online  2027-04-08     6       1        1  Oak #1 #2 #3
                                                     Elm #1 #2 #3
  Ben     online  2027-04-08     0       0        0  -
  Lacking an answer at the office this morning: 6

Day 2, 2027-04-06
  Handed: Elm, to Ana
  Recalled: Oak, from Ana, who is overloaded
  Worker  Tablet  Lease ends  Open  Visits  Answers  Active list
  Ana     online  2027-04-08     3       1        1  Elm #1 #2 #3
  Ben     online  2027-04-08     0       0        0  -
  Lacking an answer at the office this morning: 5

Day 3, 2027-04-07
  Released: Oak, from Ana
  Assigned: Oak, to Ben
  Worker  Tablet  Lease ends  Open  Visits  Answers  Active list
  Ana     online  2027-04-08     2       1        1  Elm #2 #3
  Ben     online  2027-04-08     2       2        2  Oak #2 #3
  Lacking an answer at the office this morning: 4

Day 4, 2027-04-08
  Worker  Tablet  Lease ends  Open  Visits  Answers  Active list
  Ana     online  2027-04-08     1       1        1  Elm #3
  Ben     online  2027-04-08     0       0        0  -
  Lacking an answer at the office this morning: 1

The tablets are handed in

Households counted: 6 of 6
Residents counted: 12

Still lacking an answer: 0

Conflicting interviews for a supervisor: 0

Appointments not kept: 0
