Day 1, 2027-04-05
  Assigned: Oak, to Mai
  Assigned: Ash, to Mai
  Assigned: Elm, to Ana
  Worker  Tablet  Lease ends  Open  Visits  Answers  Active list
  Ana     online  2027-04-08     1       1        0  Elm #1
  Mai     online  2027-04-08     5       1        0  Oak #1 #2
                                                     Ash #1 #2 #3
  Ben     online  2027-04-08     0       0        0  -
  Lacking an answer at the office this morning: 6

Day 2, 2027-04-06
  Refused: Elm #1, appointment on 2027-04-08 at 18:00, as nobody can keep it
  Refused: Oak #1, appointment on 2027-04-08 at 19:00, as nobody can keep it
  Refused: Ash #1, appointment on 2027-04-08 at 20:00, as nobody can keep it
  Worker  Tablet   Lease ends  Open  Visits  Answers  Active list
  Ana     offline  2027-04-08     1       1        0  Elm #1
  Mai     online   2027-04-08     5       1        0  Oak #1 #2
                                                      Ash #1 #2 #3
  Ben     online   2027-04-08     0       0        0  -
  Lacking an answer at the office this morning: 6

Day 3, 2027-04-07
  Worker  Tablet  Lease ends  Open  Visits  Answers  Active list
  Ana     online  2027-04-08     1       1        0  Elm #1
  Mai     online  2027-04-08     5       1        1  Oak #1 #2
                                                     Ash #1 #2 #3
  Ben     online  2027-04-08     0       0        0  -
  Lacking an answer at the office this morning: 6

Day 4, 2027-04-08
  Worker  Tablet  Lease ends  Open  Visits  Answers  Active list
  Ana     online  2027-04-08     1       1        0  Elm #1
  Mai     online  2027-04-08     4       1        0  Oak #1
                                                     Ash #1 #2 #3
  Ben     online  2027-04-08     0       0        0  -
  Lacking an answer at the office this morning: 5

The tablets are handed in

Households counted: 1 of 6
Residents counted: 2

Still lacking an answer: 5
  Elm #1: nobody home at 4 visits
  Oak #1: nobody home at 1 visit
  Ash #1: nobody home at 1 visit
  Ash #2: nobody home at 1 visit
  Ash #3: not visited

Conflicting interviews for a supervisor: 0

Appointments not kept: 3
  Elm #1: 2027-04-08 at 18:00, refused
  Oak #1: 2027-04-08 at 19:00, refused
  Ash #1: 2027-04-08 at 20:00, refused
