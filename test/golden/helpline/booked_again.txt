Day 1, 2027-04-05
  Cancelled: Elm #1, appointment on 2027-04-06 at 20:00
  Assigned: Elm, to Ana
  Worker  Tablet  Lease ends  Open  Visits  Answers  Active list
  Ana     online  2027-04-07     2       1        0  Elm #1 #2
  Visit: Elm #1, 2027-04-05, Ana found nobody home
  Lacking an answer at the office this morning: 2
    Elm #1 #2

Day 2, 2027-04-06
  Booked: Elm #1, appointment on 2027-04-07 at 10:00
  Refused: Elm #2, appointment on 2027-04-07 at 10:00, as nobody can keep it
  Worker  Tablet  Lease ends  Open  Visits  Answers  Active list
  Ana     online  2027-04-07     2       0        0  Elm #1 #2
  Lacking an answer at the office this morning: 2
    Elm #1 #2

Day 3, 2027-04-07
  Worker  Tablet  Lease ends  Open  Visits  Answers  Active list
  Ana     online  2027-04-07     2       2        2  Elm #1 #2
  Visit: Elm #1, 2027-04-07, Ana found 2 residents
  Visit: Elm #2, 2027-04-07, Ana found 2 residents
  Lacking an answer at the office this morning: 2
    Elm #1 #2

The tablets are handed in

Households counted: 2 of 2
Residents counted: 4

Still lacking an answer: 0

Conflicting interviews for a supervisor: 0

Appointments not kept: 2
  Elm #1: 2027-04-06 at 20:00, cancelled
  Elm #2: 2027-04-07 at 10:00, refused
