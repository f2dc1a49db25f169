clue 1 Gideon
clue 1 Gideon
romance Horace Oswald
print
reveal Gideon 1
clue 2 Horace
print
reveal Horace 2
clue 3 Flora
print
reveal Flora 3
theft Oswald
print
clue 4 Jasper
theft Lydia
clue 5 Jasper
print
clue 4 Jasper
clue 5 Jasper
romance Oswald Sybil
print
reveal Jasper 4 5
arrive
print
quarrel Lydia Sybil
romance Sybil Oswald
quarrel Lydia Oswald
print
