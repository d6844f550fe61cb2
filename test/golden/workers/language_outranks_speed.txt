Day 1, 2027-04-05
  Assigned: Elm, to Mai
  Worker  Tablet  Lease ends  Open  Visits  Answers  Active list
  Mai     online  2027-04-07     5       1        1  Elm #1 #2 #3 #4 #5
  Ben     online  2027-04-07     0       0        0  -
  Lacking an answer at the office this morning: 5

Day 2, 2027-04-06
  Worker  Tablet  Lease ends  Open  Visits  Answers  Active list
  Mai     online  2027-04-07     4       1        1  Elm #2 #3 #4 #5
  Ben     online  2027-04-07     0       0        0  -
  Lacking an answer at the office this morning: 4

Day 3, 2027-04-07
  Worker  Tablet  Lease ends  Open  Visits  Answers  Active list
  Mai     online  2027-04-07     3       1        1  Elm #3 #4 #5
  Ben     online  2027-04-07     0       0        0  -
  Lacking an answer at the office this morning: 3

The tablets are handed in

Households counted: 3 of 5
Residents counted: 6

Still lacking an answer: 2
  Elm #4: not visited
  Elm #5: not visited

Conflicting interviews for a supervisor: 0

Appointments not kept: 0
