Day 1, 2027-04-01
  Assigned: Elm, to Ana
  Assigned: Oak, to Ana
  Worker  Tablet  Lease ends  Open  Visits  Answers  Active list
  Ana     online  2027-04-01     3       2        1  Elm and #A
                                                     Oak
  Visit: Elm, 2027-04-01, Ana found 1 resident
  Visit: Elm #A, 2027-04-01, Ana found nobody home
  Lacking an answer at the office this morning: 3
    Elm and #A
    Oak

The tablets are handed in

Households counted: 1 of 3
Residents counted: 1

Still lacking an answer: 2
  Elm #A: nobody home at 1 visit
  Oak: not visited

Conflicting interviews for a supervisor: 0

Appointments not kept: 0
