Day 1, 2027-04-05
  Assigned: Elm, to Mai
  Worker  Tablet  Lease ends  Open  Visits  Answers  Active list
  Mai     online  2027-04-07     3       1        1  Elm #1 #2 #3
  Ben     online  2027-04-07     0       0        0  -
  Lacking an answer at the office this morning: 3

Day 2, 2027-04-06
  Recalled: Elm, from Mai, who has no working days left
  Worker  Tablet  Lease ends  Open  Visits  Answers  Active list
  Mai     online  2027-04-07     0       0        0  -
  Ben     online  2027-04-07     0       0        0  -
  Lacking an answer at the office this morning: 2

Day 3, 2027-04-07
  Released: Elm, from Mai
  Assigned: Elm, to Ben
  Worker  Tablet  Lease ends  Open  Visits  Answers  Active list
  Mai     online  2027-04-07     0       0        0  -
  Ben     online  2027-04-07     2       1        1  Elm #2 #3
  Lacking an answer at the office this morning: 2

The tablets are handed in

Households counted: 2 of 3
Residents counted: 4

Still lacking an answer: 1
  Elm #3: not visited

Conflicting interviews for a supervisor: 0

Appointments not kept: 0
