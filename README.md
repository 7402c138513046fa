# Follow My Taps

A partnership game where one ant leads another to food, and the follower must boil the trip down to a few rules for going alone. It's a TCP server for any line-by-line client.
