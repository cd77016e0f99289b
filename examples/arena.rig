# Millimeters and kilograms, with z up.
tolerance 50

stock steel-20ft length 6096 count 4 rating 2000
stock steel-10ft length 3048 count 6 rating 2000
stock steel-5ft length 1524 count 6 rating 2000
stock sling-2ft length 610 count 8 rating 1200
stock link length 95 count 20 rating 3000

beam A at 0 0 24000
beam B at 9000 0 24000
beam C at 4000 8000 25500

bridle truss-left at 3500 0 18000 load 1000 from A B
bridle speakers at 4200 2500 17000 load 1800 from A B C
bridle too-high at 4500 0 22000 load 500 from A B
