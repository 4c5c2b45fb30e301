
2184213496 1 

3695994687 15 ÂOBA1NBOOK BA117 ANN

2294635686 52 Â¥BA1Á/Àt%

2791812602 80 ÂOBA2NBOOK BA117 BOB

1774089720 117 Â¥BA2Á´?JBOOKED BOB

4060657699 154 ÂOBA3NBOOK BA117 CAT

583800714 192 Â¥BA3ÁÕÀÀ

2711470858 220 ÂOBA4NBOOK BA117 DAN

2259278656 258 Â¥BA4ÁÕÀÀ

1570958669 287 Â×oBA3
