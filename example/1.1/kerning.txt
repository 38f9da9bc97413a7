// The same spacing as in 1.0, grouped another way.
left  @V = V W
right @round = a e o

@V @round -50
@V ä      -20
T  @round -80
T  ä      -30
r  ,      -60

// For the new letter.
@V ö -20
T  ö -30
