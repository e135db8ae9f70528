# Maple Ward: ten made-up nurses, for two weeks.
days 14 from mon

shift E 07:00-15:00
shift L 14:00-22:00
shift N 21:30-07:30

cover 3 E
cover 2 E on sat,sun
cover 2 L
cover 1 N

rest 11h
rest 46h from N to E,L
max-run 5

staff Ada Bram Chidi Dara Eli Fen Gita Hugo Ines Jun
previous Ada E N N
previous Hugo L L L L

leave Bram 3-9
leave Gita 8-14
leave Jun 5-7

wish Ada,Chidi,Dara,Eli,Hugo total 10 weight 30
wish Fen,Ines total 7-8 weight 30
wish Bram,Gita total 5 weight 30
wish Jun total 8 weight 30
wish Ada,Bram,Chidi,Eli,Gita,Hugo,Ines,Jun total 0-3 N weight 20
wish Dara,Fen not N weight 50
wish Chidi,Eli,Fen off on 6-7
wish Ada,Dara,Hugo,Ines off on 13-14
wish Dara off on 6 weight 25
wish Fen off on wed weight 40
wish Ines not E weight 4
wish Eli L on 1-3 weight 5
