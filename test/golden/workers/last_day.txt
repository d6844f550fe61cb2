Day 1, 2027-04-05
  Assigned: Elm, to Ana
  Worker  Tablet  Lease ends  Open  Visits  Answers  Active list
  Ana     online  2027-04-06     4       1        1  Elm #1 #2 #3 #4
  Ben     online  2027-04-06     0       0        0  -
  Lacking an answer at the office this morning: 4

Day 2, 2027-04-06
  Worker  Tablet  Lease ends  Open  Visits  Answers  Active list
  Ana     online  2027-04-06     3       1        1  Elm #2 #3 #4
  Ben     online  2027-04-06     0       0        0  -
  Lacking an answer at the office this morning: 3

The tablets are handed in

Households counted: 2 of 4
Residents counted: 4

Still lacking an answer: 2
  Elm #3: not visited
  Elm #4: not visited

Conflicting interviews for a supervisor: 0

Appointments not kept: 0
