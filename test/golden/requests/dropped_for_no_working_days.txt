Day 1, 2027-04-01
  Assigned: Elm, to Ana
  Worker  Tablet  Lease ends  Open  Visits  Answers  Active list
  Ben     online  2027-04-07     0       0        0  -
  Ana     online  2027-04-07     4       1        1  Elm #1 #2 #3 #4
  Cy      online  2027-04-07     0       0        0  -
  Lacking an answer at the office this morning: 4

Day 2, 2027-04-02
  Not handed: Elm, to Ben, who has no working days left
  Recalled: Elm, from Ana, who is overloaded
  Worker  Tablet   Lease ends  Open  Visits  Answers  Active list
  Ben     offline  2027-04-07     0       0        0  -
  Ana     online   2027-04-08     0       0        0  -
  Cy      online   2027-04-08     0       0        0  -
  Lacking an answer at the office this morning: 3

Day 3, 2027-04-03
  Released: Elm, from Ana
  Assigned: Elm, to Cy
  Worker  Tablet   Lease ends  Open  Visits  Answers  Active list
  Ben     offline  2027-04-07     0       0        0  -
  Ana     online   2027-04-08     0       0        0  -
  Cy      online   2027-04-08     3       1        1  Elm #2 #3 #4
  Lacking an answer at the office this morning: 3

Day 4, 2027-04-04
  Worker  Tablet   Lease ends  Open  Visits  Answers  Active list
  Ben     offline  2027-04-07     0       0        0  -
  Ana     online   2027-04-08     0       0        0  -
  Cy      online   2027-04-08     2       1        1  Elm #3 #4
  Lacking an answer at the office this morning: 2

Day 5, 2027-04-05
  Worker  Tablet   Lease ends  Open  Visits  Answers  Active list
  Ben     offline  2027-04-07     0       0        0  -
  Ana     online   2027-04-08     0       0        0  -
  Cy      online   2027-04-08     1       1        1  Elm #4
  Lacking an answer at the office this morning: 1

Day 6, 2027-04-06
  Worker  Tablet   Lease ends  Open  Visits  Answers  Active list
  Ben     offline  2027-04-07     0       0        0  -
  Ana     online   2027-04-08     0       0        0  -
  Cy      online   2027-04-08     0       0        0  -
  Lacking an answer at the office this morning: 0

The tablets are handed in

Households counted: 4 of 4
Residents counted: 8

Still lacking an answer: 0

Conflicting interviews for a supervisor: 0

Appointments not kept: 0
