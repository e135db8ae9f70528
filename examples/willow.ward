# Willow Ward: four made-up nurses, for one week.
days 7 from mon
shift D 07:00-19:30
shift N 19:00-07:30
cover 1 D,N
rest 11h
max-run 3
staff Ann Bob Cy Dee
leave Bob 3-5
wish Ann,Bob,Cy,Dee total 3-4 weight 30
wish Ann,Cy,Dee off on sun
wish Dee not N weight 20
