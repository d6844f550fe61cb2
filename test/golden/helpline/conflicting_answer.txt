Day 1, 2027-04-05
  Assigned: Elm, to Ana
  Worker  Tablet  Lease ends  Open  Visits  Answers  Active list
  Ana     online  2027-04-08     3       1        1  Elm #1 #2 #3
  Visit: Elm #1, 2027-04-05, Ana found 3 residents
  Lacking an answer at the office this morning: 3
    Elm #1 #2 #3

Day 2, 2027-04-06
  Phoned: Elm #1, 2 residents
  Phoned: Elm #2, 1 resident
  Worker  Tablet   Lease ends  Open  Visits  Answers  Active list
  Ana     offline  2027-04-08     2       1        1  Elm #2 #3
  Visit: Elm #2, 2027-04-06, Ana found 2 residents
  Lacking an answer at the office this morning: 1
    Elm #3

Day 3, 2027-04-07
  Conflict: the interviews at Elm #1 disagree
  Conflict: the interviews at Elm #2 disagree
  Phoned: Elm #3, 0 residents
  Worker  Tablet  Lease ends  Open  Visits  Answers  Active list
  Ana     online  2027-04-08     0       0        0  -
  Lacking an answer at the office this morning: 0

The tablets are handed in

Households counted: 3 of 3
Residents counted: 4

Still lacking an answer: 0

Conflicting interviews for a supervisor: 2
  Elm #1
    2027-04-05, Ana found 3 residents (counted)
    2027-04-06, the household phoned in 2 residents
  Elm #2
    2027-04-06, the household phoned in 1 resident (counted)
    2027-04-06, Ana found 2 residents

Appointments not kept: 1
  Elm #3: 2027-04-08 at 9:00, not needed
