Day 1, 2027-04-05
  Refused: Elm #1, appointment on 2027-04-06 at 21:00, as nobody can keep it
  Assigned: Elm, to Ana
  Assigned: Oak, to Ana
  Worker  Tablet  Lease ends  Open  Visits  Answers  Active list
  Ana     online  2027-04-08     2       1        0  Elm #1
                                                     Oak #1
  Ben     online  2027-04-08     0       0        0  -
  Lacking an answer at the office this morning: 2

Day 2, 2027-04-06
  Booked: Elm #1, appointment on 2027-04-08 at 19:00
  Recalled: Elm, from Ana, who can't keep its new appointment
  Worker  Tablet  Lease ends  Open  Visits  Answers  Active list
  Ana     online  2027-04-08     1       1        0  Oak #1
  Ben     online  2027-04-08     0       0        0  -
  Lacking an answer at the office this morning: 2

Day 3, 2027-04-07
  Released: Elm, from Ana
  Refused: Oak #1, appointment on 2027-04-08 at 18:00, as nobody can keep it
  Assigned: Elm, to Ben
  Worker  Tablet  Lease ends  Open  Visits  Answers  Active list
  Ana     online  2027-04-08     1       1        0  Oak #1
  Ben     online  2027-04-08     1       0        0  Elm #1
  Lacking an answer at the office this morning: 2

Day 4, 2027-04-08
  Worker  Tablet  Lease ends  Open  Visits  Answers  Active list
  Ana     online  2027-04-08     1       1        0  Oak #1
  Ben     online  2027-04-08     1       1        1  Elm #1
  Lacking an answer at the office this morning: 2

The tablets are handed in

Households counted: 1 of 2
Residents counted: 2

Still lacking an answer: 1
  Oak #1: nobody home at 3 visits

Conflicting interviews for a supervisor: 0

Appointments not kept: 2
  Elm #1: 2027-04-06 at 21:00, refused
  Oak #1: 2027-04-08 at 18:00, refused
