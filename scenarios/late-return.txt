# The market station is offline while Ann returns b1 there and Bob takes it.
# So at first Bob's return at the pier looks like the end of Ann's trip.
ride ann b1 harbor 0:00 market 0:15
ride bob b1 market 0:30 pier 0:50

# Cy's return is held up past the deadline, and Dee never brings b3 back.
ride cy b2 pier 0:20 market 0:40
ride dee b3 harbor 1:00

offline market 0:10 3:00
crash r2 2:00 2:30
