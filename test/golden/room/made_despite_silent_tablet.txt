Day 1, 2027-04-01
  Assigned: Elm, to Ana
  Assigned: Fir, to Ben
  Waiting: 1 building, until a suitable worker connects and has room
  Worker  Tablet  Lease ends  Open  Visits  Answers  Active list
  Ana     online  2027-04-04     2       1        1  Elm #1 #2
  Ben     online  2027-04-04     2       1        1  Fir #1 #2
  Lacking an answer at the office this morning: 6

Day 2, 2027-04-02
  Recalled: Elm, from Ana, who needs the room before its appointments
  Waiting: 1 building, until a suitable worker connects and has room
  Worker  Tablet  Lease ends  Open  Visits  Answers  Active list
  Ana     online  2027-04-05     0       0        0  -
  Ben     online  2027-04-05     1       0        0  Fir #2
  Lacking an answer at the office this morning: 4

Day 3, 2027-04-03
  Recalled: Fir, from Ben, who needs the room before its appointments
  Waiting: 1 building, until a suitable worker connects and has room
  Worker  Tablet   Lease ends  Open  Visits  Answers  Active list
  Ana     offline  2027-04-05     0       0        0  -
  Ben     online   2027-04-06     0       0        0  -
  Lacking an answer at the office this morning: 4

Day 4, 2027-04-04
  Released: Fir, from Ben
  Assigned: Oak, to Ben
  Waiting: 1 building, until a suitable worker connects and has room
  Worker  Tablet   Lease ends  Open  Visits  Answers  Active list
  Ana     offline  2027-04-05     0       0        0  -
  Ben     online   2027-04-07     2       1        1  Oak #1 #2
  Lacking an answer at the office this morning: 4

Day 5, 2027-04-05
  Expired: Elm, from Ana
  Assigned: Elm, to Ben
  Waiting: 1 building, until a suitable worker connects and has room
  Worker  Tablet   Lease ends  Open  Visits  Answers  Active list
  Ana     offline  2027-04-05     0       0        0  -
  Ben     online   2027-04-08     2       1        1  Elm #2
                                                      Oak #1
  Lacking an answer at the office this morning: 3

Day 6, 2027-04-06
  Waiting: 1 building, until a suitable worker connects and has room
  Worker  Tablet   Lease ends  Open  Visits  Answers  Active list
  Ana     offline  expired        0       0        0  -
  Ben     online   2027-04-08     1       0        0  Elm #2
  Lacking an answer at the office this morning: 2

Day 7, 2027-04-07
  Waiting: 1 building, until a suitable worker connects and has room
  Worker  Tablet   Lease ends  Open  Visits  Answers  Active list
  Ana     offline  expired        0       0        0  -
  Ben     online   2027-04-08     1       0        0  Elm #2
  Lacking an answer at the office this morning: 2

Day 8, 2027-04-08
  Assigned: Fir, to Ana
  Worker  Tablet  Lease ends  Open  Visits  Answers  Active list
  Ana     online  2027-04-08     1       1        1  Fir #2
  Ben     online  2027-04-08     1       1        1  Elm #2
  Lacking an answer at the office this morning: 2

The tablets are handed in

Households counted: 6 of 6
Residents counted: 12

Still lacking an answer: 0

Conflicting interviews for a supervisor: 0

Appointments not kept: 0
