left  @V = V W
right @round = a ä e o

@V @round -50
@V ä      -20  // an exception, to clear the dots
T  @round -80
T  ä      -30
r  ,      -60
