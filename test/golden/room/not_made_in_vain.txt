Day 1, 2027-04-05
  Waiting: Oak, as no worker speaks its languages
  Assigned: Elm, to Ben
  Worker  Tablet  Lease ends  Open  Visits  Answers  Active list
  Ben     online  2027-04-05     1       0        0  Elm #1
  Lacking an answer at the office this morning: 3

Day 2, 2027-04-06
  Waiting: Oak, as no worker speaks its languages
  Worker  Tablet  Lease ends  Open  Visits  Answers  Active list
  Ben     online  2027-04-06     1       0        0  Elm #1
  Lacking an answer at the office this morning: 3

Day 3, 2027-04-07
  Waiting: Oak, as no worker speaks its languages
  Worker  Tablet  Lease ends  Open  Visits  Answers  Active list
  Ben     online  2027-04-07     1       0        0  Elm #1
  Lacking an answer at the office this morning: 3

Day 4, 2027-04-08
  Waiting: Oak, as no worker speaks its languages
  Worker  Tablet  Lease ends  Open  Visits  Answers  Active list
  Ben     online  2027-04-08     1       1        1  Elm #1
  Lacking an answer at the office this morning: 3

The tablets are handed in

Households counted: 1 of 3
Residents counted: 2

Still lacking an answer: 2
  Oak #1: no worker speaks its language
  Oak #2: no worker speaks its language

Conflicting interviews for a supervisor: 0

Appointments not kept: 0
