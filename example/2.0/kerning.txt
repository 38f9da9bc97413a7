left  @V = V W
right @round = a e o

@V @round -10
@V ä      -20
T  @round -20
T  ä      -30
r  ,      -60
@V ö      -20
T  ö      -30
