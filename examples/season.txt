# A short season, for --best 2 --window 7.
submit a1 ann 90
day 3
submit a2 ann 30
submit a3 ann 70
submit b1 bo 80
submit b2 bo 50
submit c1 cy 130
submit d1 di 75
page 1

# Ann's 70 is struck out, and her 30 takes its place.
disqualify a3
rank ann

# A week after she played it, her 90 expires.
day 7
rivals di
audit
