Day 1, 2027-04-05
  Assigned: Elm, to Ana
  Worker  Tablet  Lease ends  Open  Visits  Answers  Active list
  Ana     online  2027-04-09     2       1        0  Elm #1 #2
  Visit: Elm #2, 2027-04-05, Ana found nobody home
  Lacking an answer at the office this morning: 2
    Elm #1 #2

Day 2, 2027-04-06
  Booked: Elm #1, appointment on 2027-04-09 at 14:00
  Booked: Elm #2, appointment on 2027-04-08 at 9:00
  Worker  Tablet   Lease ends  Open  Visits  Answers  Active list
  Ana     offline  2027-04-09     2       1        0  Elm #1 #2
  Visit: Elm #2, 2027-04-06, Ana found nobody home
  Lacking an answer at the office this morning: 2
    Elm #1 #2

Day 3, 2027-04-07
  Worker  Tablet   Lease ends  Open  Visits  Answers  Active list
  Ana     offline  2027-04-09     2       2        0  Elm #1 #2
  Visit: Elm #1, 2027-04-07, Ana found nobody home
  Visit: Elm #2, 2027-04-07, Ana found nobody home
  Lacking an answer at the office this morning: 2
    Elm #1 #2

Day 4, 2027-04-08
  Worker  Tablet   Lease ends  Open  Visits  Answers  Active list
  Ana     offline  2027-04-09     2       2        0  Elm #1 #2
  Visit: Elm #1, 2027-04-08, Ana found nobody home
  Visit: Elm #2, 2027-04-08, Ana found nobody home
  Lacking an answer at the office this morning: 2
    Elm #1 #2

Day 5, 2027-04-09
  Worker  Tablet  Lease ends  Open  Visits  Answers  Active list
  Ana     online  2027-04-09     2       2        1  Elm #1 #2
  Visit: Elm #1, 2027-04-09, Ana found 2 residents
  Visit: Elm #2, 2027-04-09, Ana found nobody home
  Lacking an answer at the office this morning: 2
    Elm #1 #2

The tablets are handed in

Households counted: 1 of 2
Residents counted: 2

Still lacking an answer: 1
  Elm #2: nobody home at 5 visits, appointment on 2027-04-08 at 9:00 missed

Conflicting interviews for a supervisor: 0

Appointments not kept: 2
  Elm #1: 2027-04-07 at 10:00, moved
  Elm #2: 2027-04-08 at 9:00, missed
