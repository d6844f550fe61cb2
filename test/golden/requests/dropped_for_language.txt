Day 1, 2027-04-05
  Not handed: Elm, to Ben, who can't interview anyone left there
  Assigned: Elm, to Ana
  Waiting: Oak, as no worker speaks its languages
  Worker  Tablet  Lease ends  Open  Visits  Answers  Active list
  Ana     online  2027-04-07     2       1        1  Elm #1 #2
  Ben     online  2027-04-07     0       0        0  -
  Lacking an answer at the office this morning: 3

Day 2, 2027-04-06
  Phoned: Oak #1, 4 residents
  Not handed: Oak, to Ana, who can't interview anyone left there
  Worker  Tablet  Lease ends  Open  Visits  Answers  Active list
  Ana     online  2027-04-07     1       1        1  Elm #2
  Ben     online  2027-04-07     0       0        0  -
  Lacking an answer at the office this morning: 1

Day 3, 2027-04-07
  Worker  Tablet  Lease ends  Open  Visits  Answers  Active list
  Ana     online  2027-04-07     0       0        0  -
  Ben     online  2027-04-07     0       0        0  -
  Lacking an answer at the office this morning: 0

The tablets are handed in

Households counted: 3 of 3
Residents counted: 8

Still lacking an answer: 0

Conflicting interviews for a supervisor: 0

Appointments not kept: 0
