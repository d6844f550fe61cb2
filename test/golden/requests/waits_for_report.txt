Day 1, 2027-04-05
  Assigned: Elm, to Ana
  Worker  Tablet  Lease ends  Open  Visits  Answers  Active list
  Ana     online  2027-04-06     4       1        1  Elm #1 #2 #3 #4
  Ben     online  2027-04-06     0       0        0  -
  Cy      online  2027-04-06     0       0        0  -
  Lacking an answer at the office this morning: 4

Day 2, 2027-04-06
  Recalled: Elm, from Ana, who is overloaded
  Worker  Tablet   Lease ends  Open  Visits  Answers  Active list
  Ana     offline  2027-04-06     3       1        1  Elm #2 #3 #4
  Ben     online   2027-04-07     0       0        0  -
  Cy      online   2027-04-07     0       0        0  -
  Lacking an answer at the office this morning: 4

Day 3, 2027-04-07
  Expired: Elm, from Ana
  Waiting: Elm, for Ben
  Worker  Tablet   Lease ends  Open  Visits  Answers  Active list
  Ana     offline  expired        0       0        0  -
  Ben     offline  2027-04-07     0       0        0  -
  Cy      online   2027-04-08     0       0        0  -
  Lacking an answer at the office this morning: 4

Day 4, 2027-04-08
  Handed: Elm, to Ben
  Worker  Tablet   Lease ends  Open  Visits  Answers  Active list
  Ana     offline  expired        0       0        0  -
  Ben     online   2027-04-09     4       2        2  Elm #1 #2 #3 #4
  Cy      online   2027-04-09     0       0        0  -
  Lacking an answer at the office this morning: 4

Day 5, 2027-04-09
  Worker  Tablet   Lease ends  Open  Visits  Answers  Active list
  Ana     offline  expired        0       0        0  -
  Ben     online   2027-04-09     2       2        2  Elm #3 #4
  Cy      online   2027-04-09     0       0        0  -
  Lacking an answer at the office this morning: 2

The tablets are handed in
  Late record: Elm #1, 2027-04-05, Ana found 2 residents
  Late record: Elm #2, 2027-04-06, Ana found 2 residents

Households counted: 4 of 4
Residents counted: 8

Still lacking an answer: 0

Conflicting interviews for a supervisor: 0

Appointments not kept: 0
