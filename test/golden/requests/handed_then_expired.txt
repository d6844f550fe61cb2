Day 1, 2027-04-05
  Handed: Elm, to Ben
  Worker  Tablet  Lease ends  Open  Visits  Answers  Active list
  Ana     online  2027-04-06     0       0        0  -
  Ben     online  2027-04-06     4       1        1  Elm #1 #2 #3 #4
  Lacking an answer at the office this morning: 4

Day 2, 2027-04-06
  Worker  Tablet   Lease ends  Open  Visits  Answers  Active list
  Ana     online   2027-04-07     0       0        0  -
  Ben     offline  2027-04-06     3       1        1  Elm #2 #3 #4
  Lacking an answer at the office this morning: 4

Day 3, 2027-04-07
  Expired: Elm, from Ben
  Assigned: Elm, to Ana
  Worker  Tablet   Lease ends  Open  Visits  Answers  Active list
  Ana     online   2027-04-08     4       3        3  Elm #1 #2 #3 #4
  Ben     offline  expired        0       0        0  -
  Lacking an answer at the office this morning: 4

Day 4, 2027-04-08
  Late record: Elm #1, 2027-04-05, Ben found 2 residents
  Late record: Elm #2, 2027-04-06, Ben found 2 residents
  Worker  Tablet  Lease ends  Open  Visits  Answers  Active list
  Ana     online  2027-04-09     1       1        1  Elm #4
  Ben     online  2027-04-09     0       0        0  -
  Lacking an answer at the office this morning: 1

Day 5, 2027-04-09
  Worker  Tablet  Lease ends  Open  Visits  Answers  Active list
  Ana     online  2027-04-09     0       0        0  -
  Ben     online  2027-04-09     0       0        0  -
  Lacking an answer at the office this morning: 0

The tablets are handed in

Households counted: 4 of 4
Residents counted: 8

Still lacking an answer: 0

Conflicting interviews for a supervisor: 0

Appointments not kept: 0
