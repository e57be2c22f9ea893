# An older board counts no coin as more than 15 units, which is too few for a £2 coin.
# With --fair, either of the optional coins may be turned off.
currency £
coin 10p 0.10 units 1..15 optional
coin 50p 0.50 units 1..15
coin £1  1.00 units 1..15
coin £2  2.00 units 1..15 optional

price 1 for 0.50
price 3 for 1.00

credit every 1..15
bonus 0..3 every 1..15
limit 10.00
