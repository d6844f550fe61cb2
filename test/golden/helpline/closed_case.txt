Day 1, 2027-04-05
  Assigned: Elm, to Ana
  Worker  Tablet  Lease ends  Open  Visits  Answers  Active list
  Ana     online  2027-04-11     2       2        1  Elm #1 #2
  Lacking an answer at the office this morning: 2

Day 2, 2027-04-06
  Refused: Elm #1, appointment on 2027-04-09 at 10:00, as its case is closed
  Worker  Tablet  Lease ends  Open  Visits  Answers  Active list
  Ana     online  2027-04-12     0       0        0  -
  Lacking an answer at the office this morning: 1

Day 3, 2027-04-07
  Phoned: Elm #1, 4 residents
  Worker  Tablet  Lease ends  Open  Visits  Answers  Active list
  Ana     online  2027-04-12     0       0        0  -
  Lacking an answer at the office this morning: 0

The tablets are handed in

Households counted: 2 of 2
Residents counted: 6

Still lacking an answer: 0

Conflicting interviews for a supervisor: 0

Appointments not kept: 1
  Elm #1: 2027-04-09 at 10:00, refused
