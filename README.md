# What Is Power Worth

An HTTP service that learns what villagers would pay for solar power plans, through sealed choices,
one of which is drawn to become a real offer.

`stet build` writes the server to tmp/main.
