Day 1, 2027-04-01
  Not handed: Elm, to Ben, who can't keep its appointments
  Not handed: Oak, to Ben, who has no room for it
  Assigned: Oak, to Ana
  Waiting: 2 buildings, until a suitable worker connects and has room
  Worker  Tablet  Lease ends  Open  Visits  Answers  Active list
  Ana     online  2027-04-02     3       2        2  Oak #1 #2 #3
  Ben     online  2027-04-02     0       0        0  -
  Lacking an answer at the office this morning: 5

Day 2, 2027-04-02
  Assigned: Elm, to Ana
  Waiting: Ash, as nobody can keep all its appointments
  Worker  Tablet  Lease ends  Open  Visits  Answers  Active list
  Ana     online  2027-04-02     2       2        2  Elm #1
                                                     Oak #1
  Ben     online  2027-04-02     0       0        0  -
  Lacking an answer at the office this morning: 3

The tablets are handed in

Households counted: 4 of 5
Residents counted: 8

Still lacking an answer: 1
  Ash #1: not visited, appointment on 2027-04-02 at 10:00 missed

Conflicting interviews for a supervisor: 0

Appointments not kept: 1
  Ash #1: 2027-04-02 at 10:00, missed
