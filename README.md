# Straw Against the Dune

A game for a full-screen terminal. Carry straw out into moving dunes, and keep the road open between
a well and a railway halt.
