Day 1, 2027-04-01
  Assigned: Elm, to Cy
  Worker  Tablet  Lease ends  Open  Visits  Answers  Active list
  Ana     online  2027-04-04     0       0        0  -
  Ben     online  2027-04-04     0       0        0  -
  Cy      online  2027-04-04     4       1        1  Elm #1 #2 #3 #4
  Lacking an answer at the office this morning: 4

Day 2, 2027-04-02
  Recalled: Elm, from Cy, who has no working days left
  Worker  Tablet   Lease ends  Open  Visits  Answers  Active list
  Ana     offline  2027-04-04     0       0        0  -
  Ben     online   2027-04-04     0       0        0  -
  Cy      online   2027-04-04     0       0        0  -
  Lacking an answer at the office this morning: 3

Day 3, 2027-04-03
  Released: Elm, from Cy
  Assigned: Elm, to Ben
  Worker  Tablet   Lease ends  Open  Visits  Answers  Active list
  Ana     offline  2027-04-04     0       0        0  -
  Ben     online   2027-04-04     3       2        2  Elm #2 #3 #4
  Cy      online   2027-04-04     0       0        0  -
  Lacking an answer at the office this morning: 3

Day 4, 2027-04-04
  Worker  Tablet   Lease ends  Open  Visits  Answers  Active list
  Ana     offline  2027-04-04     0       0        0  -
  Ben     online   2027-04-04     1       1        1  Elm #4
  Cy      online   2027-04-04     0       0        0  -
  Lacking an answer at the office this morning: 1

The tablets are handed in

Households counted: 4 of 4
Residents counted: 8

Still lacking an answer: 0

Conflicting interviews for a supervisor: 0

Appointments not kept: 0
