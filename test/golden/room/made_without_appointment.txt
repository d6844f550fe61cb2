Day 1, 2027-04-01
  Assigned: Fir, to Ana
  Waiting: 2 buildings, until a suitable worker connects and has room
  Worker  Tablet  Lease ends  Open  Visits  Answers  Active list
  Ana     online  2027-04-01     2       1        1  Fir #1 #2
  Lacking an answer at the office this morning: 7

Day 2, 2027-04-02
  Recalled: Fir, from Ana, who needs the room before its appointments
  Waiting: 2 buildings, until a suitable worker connects and has room
  Worker  Tablet  Lease ends  Open  Visits  Answers  Active list
  Ana     online  2027-04-02     0       0        0  -
  Lacking an answer at the office this morning: 6

Day 3, 2027-04-03
  Released: Fir, from Ana
  Assigned: Oak, to Ana
  Waiting: 2 buildings, until a suitable worker connects and has room
  Worker  Tablet  Lease ends  Open  Visits  Answers  Active list
  Ana     online  2027-04-03     3       3        3  Oak #1 #2 #3
  Lacking an answer at the office this morning: 6

Day 4, 2027-04-04
  Assigned: Fir, to Ana
  Assigned: Ash, to Ana
  Worker  Tablet  Lease ends  Open  Visits  Answers  Active list
  Ana     online  2027-04-04     3       2        2  Fir #2
                                                     Ash #1 #2
  Lacking an answer at the office this morning: 3

Day 5, 2027-04-05
  Worker  Tablet  Lease ends  Open  Visits  Answers  Active list
  Ana     online  2027-04-05     1       1        1  Fir #2
  Lacking an answer at the office this morning: 1

The tablets are handed in

Households counted: 7 of 7
Residents counted: 14

Still lacking an answer: 0

Conflicting interviews for a supervisor: 0

Appointments not kept: 0
