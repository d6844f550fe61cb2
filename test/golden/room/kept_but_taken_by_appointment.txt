Day 1, 2027-04-01
  Assigned: Elm, to Ana
  Assigned: Ash, to Ben
  Waiting: 1 building, until a suitable worker connects and has room
  Worker  Tablet  Lease ends  Open  Visits  Answers  Active list
  Ana     online  2027-04-05     2       1        0  Elm #1 #2
  Ben     online  2027-04-05     2       1        1  Ash #1 #2
  Lacking an answer at the office this morning: 5

Day 2, 2027-04-02
  Waiting: Elm, for Ben
  Waiting: 1 building, until a suitable worker connects and has room
  Worker  Tablet   Lease ends  Open  Visits  Answers  Active list
  Ana     offline  2027-04-05     2       1        0  Elm #1 #2
  Ben     online   2027-04-06     1       1        1  Ash #2
  Lacking an answer at the office this morning: 4

Day 3, 2027-04-03
  Booked: Oak, appointment on 2027-04-05 at 10:00
  Recalled: Elm, from Ana, at a supervisor's request
  Waiting: Elm, for Ben
  Assigned: Oak, to Ben
  Worker  Tablet   Lease ends  Open  Visits  Answers  Active list
  Ana     offline  2027-04-05     2       1        0  Elm #1 #2
  Ben     online   2027-04-06     1       0        0  Oak
  Lacking an answer at the office this morning: 3

Day 4, 2027-04-04
  Waiting: Elm, for Ben
  Worker  Tablet   Lease ends  Open  Visits  Answers  Active list
  Ana     offline  2027-04-05     2       1        0  Elm #1 #2
  Ben     online   2027-04-06     1       0        0  Oak
  Lacking an answer at the office this morning: 3

Day 5, 2027-04-05
  Waiting: Elm, for Ben
  Worker  Tablet   Lease ends  Open  Visits  Answers  Active list
  Ana     offline  2027-04-05     2       1        0  Elm #1 #2
  Ben     online   2027-04-06     1       1        1  Oak
  Lacking an answer at the office this morning: 3

Day 6, 2027-04-06
  Expired: Elm, from Ana
  Handed: Elm, to Ben
  Worker  Tablet   Lease ends  Open  Visits  Answers  Active list
  Ana     offline  expired        0       0        0  -
  Ben     online   2027-04-06     2       1        0  Elm #1 #2
  Lacking an answer at the office this morning: 2

The tablets are handed in
  Late record: Elm #1, 2027-04-01, Ana found nobody home
  Late record: Elm #2, 2027-04-02, Ana found nobody home
  Late record: Elm #1, 2027-04-03, Ana found nobody home
  Late record: Elm #2, 2027-04-04, Ana found nobody home
  Late record: Elm #1, 2027-04-05, Ana found nobody home

Households counted: 3 of 5
Residents counted: 6

Still lacking an answer: 2
  Elm #1: nobody home at 4 visits
  Elm #2: nobody home at 2 visits

Conflicting interviews for a supervisor: 0

Appointments not kept: 0
