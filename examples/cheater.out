At line 14:
#  east           west           south          all valid scores
1  mallory 9,999  mallory 9,999  mallory 9,999  mallory 9,999
2  ann 90         ann 90         ann 90         ann 90
Settled after 1 round. Every list equals the one from all valid scores.

At line 20:
#  east    west (stopped)  south   all valid scores
1  ann 90  mallory 9,999   ann 90  ann 90
2  bob 70  ann 90          bob 70  cy 80
Not settled after 4 rounds. Lists that differ from all valid scores: 3.

At the end:
#  east    west    south   all valid scores
1  ann 90  ann 90  ann 90  ann 90
2  cy 80   cy 80   cy 80   cy 80
Settled after 7 rounds. Every list equals the one from all valid scores.

traffic   sent  copying everything    saved
scores      13                  10   -30.0%
removals     6                   2  -200.0%
bytes      920                 146  -530.2%
Scores: 5 recorded, 4 shared, 2 of those released after being held back.
Messages: 28 sent, 9 lost. Restarts: 1.
