Day 1, 2027-04-01
  Assigned: Elm, to Ana
  Assigned: Fir, to Ben
  Assigned: Ash, to Ben
  Waiting: 3 buildings, until a suitable worker connects and has room
  Worker  Tablet  Lease ends  Open  Visits  Answers  Active list
  Ana     online  2027-04-05     1       1        1  Elm
  Ben     online  2027-04-05     2       1        1  Fir
                                                     Ash
  Lacking an answer at the office this morning: 7

Day 2, 2027-04-02
  Waiting: 3 buildings, until a suitable worker connects and has room
  Worker  Tablet   Lease ends  Open  Visits  Answers  Active list
  Ana     offline  2027-04-05     0       0        0  -
  Ben     online   2027-04-05     1       1        1  Ash
  Lacking an answer at the office this morning: 6

Day 3, 2027-04-03
  Assigned: Oak, to Ben
  Waiting: 2 buildings, until a suitable worker connects and has room
  Worker  Tablet   Lease ends  Open  Visits  Answers  Active list
  Ana     offline  2027-04-05     0       0        0  -
  Ben     online   2027-04-05     2       1        1  Oak #1 #2
  Lacking an answer at the office this morning: 5

Day 4, 2027-04-04
  Assigned: Yew, to Ben
  Waiting: 1 building, until a suitable worker connects and has room
  Worker  Tablet   Lease ends  Open  Visits  Answers  Active list
  Ana     offline  2027-04-05     0       0        0  -
  Ben     online   2027-04-05     2       1        1  Oak #1
                                                      Yew
  Lacking an answer at the office this morning: 4

Day 5, 2027-04-05
  Assigned: Bay, to Ben
  Worker  Tablet   Lease ends  Open  Visits  Answers  Active list
  Ana     offline  2027-04-05     0       0        0  -
  Ben     online   2027-04-05     2       1        1  Yew
                                                      Bay
  Lacking an answer at the office this morning: 3

The tablets are handed in

Households counted: 6 of 7
Residents counted: 12

Still lacking an answer: 1
  Bay: not visited

Conflicting interviews for a supervisor: 0

Appointments not kept: 0
