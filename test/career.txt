clue 1 Gideon
clue 1 Gideon
romance Horace Oswald
print
reveal Gideon 1
clue 2 Horace
print
reveal Horace 2
clue 3 Flora
print
reveal Flora 3
theft Oswald
print
clue 4 Flora
theft Lydia
clue 5 Flora
print
clue 4 Flora
clue 5 Flora
romance Gideon Sybil
print
reveal Flora 4 5
romance Flora Jasper
print
quarrel Lydia Flora
romance Flora Oswald
quarrel Flora Horace
print
