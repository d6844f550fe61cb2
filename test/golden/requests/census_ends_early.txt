Day 1, 2027-04-05
  Assigned: Elm, to Ana
  Worker  Tablet  Lease ends  Open  Visits  Answers  Active list
  Ana     online  2027-04-10     1       1        1  Elm #1
  Ben     online  2027-04-10     0       0        0  -
  Lacking an answer at the office this morning: 1

Day 2, 2027-04-06
  Worker  Tablet  Lease ends  Open  Visits  Answers  Active list
  Ana     online  2027-04-10     0       0        0  -
  Ben     online  2027-04-10     0       0        0  -
  Lacking an answer at the office this morning: 0

The tablets are handed in

Households counted: 1 of 1
Residents counted: 2

Still lacking an answer: 0

Conflicting interviews for a supervisor: 0

Appointments not kept: 0
