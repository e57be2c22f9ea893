# Three prices, on a board with two bonus counters.
currency €
coin 10c 0.10 units 1..99
coin 20c 0.20 units 1..99
coin 50c 0.50 units 1..99
coin €1  1.00 units 1..99
coin €2  2.00 units 1..99

price 1 for 0.50
price 3 for 1.00
price 7 for 2.00

credit every 1..99
bonus 0..9 every 1..99
bonus 0..9 every 1..99
limit 20.00
