Day 1, 2027-04-01
  Assigned: Elm, to Ana
  Worker  Tablet  Lease ends  Open  Visits  Answers  Active list
  Ana     online  2027-04-02     3       1        1  Elm #1 #2 #3
  Lacking an answer at the office this morning: 3

Day 2, 2027-04-02
  Worker  Tablet  Lease ends  Open  Visits  Answers  Active list
  Ana     online  2027-04-02     2       1        1  Elm #2 #3
  Lacking an answer at the office this morning: 3

Day 3, 2027-04-03
  Expired: Elm, from Ana
  Waiting: 1 building, until a suitable worker connects and has room
  Worker  Tablet  Lease ends  Open  Visits  Answers  Active list
  Ana     online  expired        0       0        0  -
  Lacking an answer at the office this morning: 3

Day 4, 2027-04-04
  Waiting: 1 building, until a suitable worker connects and has room
  Worker  Tablet  Lease ends  Open  Visits  Answers  Active list
  Ana     online  expired        0       0        0  -
  Lacking an answer at the office this morning: 3

The tablets are handed in
  Late record: Elm #1, 2027-04-01, Ana found 2 residents
  Late record: Elm #2, 2027-04-02, Ana found 2 residents

Households counted: 2 of 3
Residents counted: 4

Still lacking an answer: 1
  Elm #3: not visited

Conflicting interviews for a supervisor: 0

Appointments not kept: 0
