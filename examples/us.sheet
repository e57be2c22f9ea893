currency $
coin  quarter 0.25 units 1..99
coin  dollar  1.00 units 1..99
token brass   0.25 units 1..99

price 1 for 0.50
price 3 for 1.00

credit every 1..99      # units for each credit
bonus 0..9 every 1..99  # bonus credits, and the units that earn them
limit 20.00
