Day 1, 2027-04-05
  Cancelled: Elm #2, appointment on 2027-04-05 at 10:00
  Cancelled: Oak #1, appointment on 2027-04-05 at 11:00
  Cancelled: Tower #1, appointment on 2027-04-05 at 12:00
  Assigned: Elm, to Ben
  Assigned: Oak, to Eva
  Waiting: Tower, as it's over the capacity of all who could interview there
  Worker  Tablet  Lease ends  Open  Visits  Answers  Active list
  Ben     online  2027-04-05     2       2        2  Elm #1 #2
  Eva     online  2027-04-05     2       1        1  Oak #1 #2
  Lacking an answer at the office this morning: 8

The tablets are handed in

Households counted: 3 of 8
Residents counted: 6

Still lacking an answer: 5
  Oak #1: not visited
  Tower #1: not visited
  Tower #2: not visited
  Tower #3: not visited
  Tower #4: not visited

Conflicting interviews for a supervisor: 0

Appointments not kept: 3
  Elm #2: 2027-04-05 at 10:00, cancelled
  Oak #1: 2027-04-05 at 11:00, cancelled
  Tower #1: 2027-04-05 at 12:00, cancelled
