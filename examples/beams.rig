# Three of an arena's beams, of which the middle one takes a leg from each motor.
tolerance 50

stock steel-20ft length 6096 count 5 rating 2000
stock steel-10ft length 3048 count 2 rating 2000
stock steel-5ft length 1524 count 2 rating 2000
stock sling-2ft length 610 count 4 rating 2000

beam west from 0 0 24000 to 0 30000 24000 rating 3000
beam middle from 9000 30000 24000 to 9000 0 24000 rating 3000
beam east from 18000 0 24000 to 18000 30000 24000

bridle truss at 3350 8000 18900 load 1000 from west middle
bridle screen at 14450 12500 19100 load 750 from east middle
bridle cable at 9000 8000 20950 load 250 from middle
