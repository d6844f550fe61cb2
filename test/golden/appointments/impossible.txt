Day 1, 2027-04-05
  Cancelled: Elm #3, appointment on 2027-04-06 at 20:00
  Assigned: Elm, to Ben
  Worker  Tablet  Lease ends  Open  Visits  Answers  Active list
  Ben     online  2027-04-06     3       3        3  Elm #1 #2 #3
  Lacking an answer at the office this morning: 3

Day 2, 2027-04-06
  Worker  Tablet  Lease ends  Open  Visits  Answers  Active list
  Ben     online  2027-04-06     0       0        0  -
  Lacking an answer at the office this morning: 0

The tablets are handed in

Households counted: 3 of 3
Residents counted: 6

Still lacking an answer: 0

Conflicting interviews for a supervisor: 0

Appointments not kept: 1
  Elm #3: 2027-04-06 at 20:00, cancelled
