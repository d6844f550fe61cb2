Day 1, 2027-04-01
  Assigned: Elm, to Ana
  Waiting: 3 buildings, until a suitable worker connects and has room
  Worker  Tablet  Lease ends  Open  Visits  Answers  Active list
  Ana     online  2027-04-05     2       1        1  Elm #1 #2
  Lacking an answer at the office this morning: 6

Day 2, 2027-04-02
  Assigned: Ash, to Ana
  Waiting: 2 buildings, until a suitable worker connects and has room
  Worker  Tablet  Lease ends  Open  Visits  Answers  Active list
  Ana     online  2027-04-05     2       1        1  Elm #2
                                                     Ash
  Lacking an answer at the office this morning: 5

Day 3, 2027-04-03
  Assigned: Fir, to Ana
  Waiting: 1 building, until a suitable worker connects and has room
  Worker  Tablet  Lease ends  Open  Visits  Answers  Active list
  Ana     online  2027-04-05     2       1        1  Elm #2
                                                     Fir
  Lacking an answer at the office this morning: 4

Day 4, 2027-04-04
  Waiting: 1 building, until a suitable worker connects and has room
  Worker  Tablet  Lease ends  Open  Visits  Answers  Active list
  Ana     online  2027-04-05     1       0        0  Elm #2
  Lacking an answer at the office this morning: 3

Day 5, 2027-04-05
  Waiting: 1 building, until a suitable worker connects and has room
  Worker  Tablet  Lease ends  Open  Visits  Answers  Active list
  Ana     online  2027-04-05     1       1        1  Elm #2
  Lacking an answer at the office this morning: 3

The tablets are handed in

Households counted: 4 of 6
Residents counted: 8

Still lacking an answer: 2
  Oak #1: not visited, appointment on 2027-04-05 at 11:00 missed
  Oak #2: not visited

Conflicting interviews for a supervisor: 0

Appointments not kept: 1
  Oak #1: 2027-04-05 at 11:00, missed
