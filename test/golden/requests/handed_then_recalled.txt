Day 1, 2027-04-05
  Handed: Elm, to Ben
  Handed: Ash, to Ana
  Assigned: Oak, to Ana
  Worker  Tablet  Lease ends  Open  Visits  Answers  Active list
  Ana     online  2027-04-08     3       2        2  Oak #1 #2
                                                     Ash #1
  Ben     online  2027-04-08     2       1        1  Elm #1 #2
  Lacking an answer at the office this morning: 5

Day 2, 2027-04-06
  Recalled: Elm, from Ben, who can't interview those left
  Worker  Tablet  Lease ends  Open  Visits  Answers  Active list
  Ana     online  2027-04-08     1       1        1  Ash #1
  Ben     online  2027-04-08     0       0        0  -
  Lacking an answer at the office this morning: 2

Day 3, 2027-04-07
  Released: Elm, from Ben
  Assigned: Elm, to Ana
  Worker  Tablet  Lease ends  Open  Visits  Answers  Active list
  Ana     online  2027-04-08     1       1        1  Elm #2
  Ben     online  2027-04-08     0       0        0  -
  Lacking an answer at the office this morning: 1

Day 4, 2027-04-08
  Worker  Tablet  Lease ends  Open  Visits  Answers  Active list
  Ana     online  2027-04-08     0       0        0  -
  Ben     online  2027-04-08     0       0        0  -
  Lacking an answer at the office this morning: 0

The tablets are handed in

Households counted: 5 of 5
Residents counted: 10

Still lacking an answer: 0

Conflicting interviews for a supervisor: 0

Appointments not kept: 0
