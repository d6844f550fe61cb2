Day 1, 2027-04-05
  Waiting: Elm, as it's over the capacity of all who could interview there
  Worker  Tablet  Lease ends  Open  Visits  Answers  Active list
  Ana     online  2027-04-08     0       0        0  -
  Lacking an answer at the office this morning: 3

Day 2, 2027-04-06
  Phoned: Elm #2, 5 residents
  Booked: Elm #3, appointment on 2027-04-07 at 10:00
  Assigned: Elm, to Ana
  Worker  Tablet  Lease ends  Open  Visits  Answers  Active list
  Ana     online  2027-04-08     2       1        1  Elm #1 #3
  Lacking an answer at the office this morning: 2

Day 3, 2027-04-07
  Worker  Tablet  Lease ends  Open  Visits  Answers  Active list
  Ana     online  2027-04-08     1       1        1  Elm #3
  Lacking an answer at the office this morning: 1

Day 4, 2027-04-08
  Worker  Tablet  Lease ends  Open  Visits  Answers  Active list
  Ana     online  2027-04-08     0       0        0  -
  Lacking an answer at the office this morning: 0

The tablets are handed in

Households counted: 3 of 3
Residents counted: 9

Still lacking an answer: 0

Conflicting interviews for a supervisor: 0

Appointments not kept: 0
