Day 1, 2027-04-05
  Assigned: 12 Elm St, to Ana
  Assigned: 3 Oak Rd, to Ben
  Worker  Tablet  Lease ends  Open  Visits  Answers  Active list
  Ana     online  2027-04-06     3       1        1  12 Elm St #1 #2 #3
  Ben     online  2027-04-06     1       1        0  3 Oak Rd
  Lacking an answer at the office this morning: 4

Day 2, 2027-04-06
  Worker  Tablet   Lease ends  Open  Visits  Answers  Active list
  Ana     offline  2027-04-06     2       1        1  12 Elm St #2 #3
  Ben     online   2027-04-07     1       1        0  3 Oak Rd
  Lacking an answer at the office this morning: 4

Day 3, 2027-04-07
  Expired: 12 Elm St, from Ana
  Assigned: 12 Elm St, to Ben
  Worker  Tablet   Lease ends  Open  Visits  Answers  Active list
  Ana     offline  expired        0       0        0  -
  Ben     online   2027-04-08     4       1        1  12 Elm St #1 #2 #3
                                                      3 Oak Rd
  Lacking an answer at the office this morning: 4

Day 4, 2027-04-08
  Late record: 12 Elm St #1, 2027-04-05, Ana found 4 residents
  Late record: 12 Elm St #2, 2027-04-06, Ana found 1 resident
  Conflict: the interviews at 12 Elm St #1 disagree
  Worker  Tablet  Lease ends  Open  Visits  Answers  Active list
  Ana     online  2027-04-09     0       0        0  -
  Ben     online  2027-04-09     2       1        1  12 Elm St #3
                                                     3 Oak Rd
  Lacking an answer at the office this morning: 2

Day 5, 2027-04-09
  Worker  Tablet  Lease ends  Open  Visits  Answers  Active list
  Ana     online  2027-04-09     0       0        0  -
  Ben     online  2027-04-09     1       1        0  3 Oak Rd
  Lacking an answer at the office this morning: 1

The tablets are handed in

Households counted: 3 of 4
Residents counted: 7

Still lacking an answer: 1
  3 Oak Rd: nobody home at 3 visits

Conflicting interviews for a supervisor: 1
  12 Elm St #1
    2027-04-05, Ana found 4 residents (counted)
    2027-04-07, Ben found 3 residents

Appointments not kept: 0
