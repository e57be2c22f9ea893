#!/bin/sh
# Tests the output and exit codes of the built program, $PROGRAM. It runs in an empty folder.
set -eu

# Runs a command, saves what it prints in the files out and err, and checks its exit code.
expect_exit() {
  expected_code=$1
  shift
  code=0
  "$@" > out 2> err || code=$?
  if [ "$code" != "$expected_code" ]; then
    echo "$*: expected exit code $expected_code, but got $code: $(cat err)"
    exit 1
  fi
}

expect_text() {
  grep -qF -- "$2" "$1" || { echo "expected '$2' in $1, but got: $(cat "$1")"; exit 1; }
}

cat > board <<'END'
currency €
coin 10c 0.10 units 1..255
coin 20c 0.20 units 1..255
coin 50c 0.50 units 1..255
coin €1 1.00 units 1..255
coin €2 2.00 units 1..255
price 1 for 0.50
price 3 for 1.00
price 7 for 2.00
credit every 1..255
bonus 0..255 every 1..255
bonus 0..255 every 1..255
limit 20.00
END
expect_exit 0 "$PROGRAM" board
expect_text out '€2.00  7 credits'

# A third break is one more than two bonuses can make, so the whole of each range is searched.
echo 'price 20 for 5.00' >> board
expect_exit 1 "$PROGRAM" - < board
expect_text out 'NOT EXACT'

# Neither coin makes change for the other. This takes very long if the search fixes one coin first.
cat > no_change <<'END'
coin 20c 0.20 units 1..255
coin 25c 0.25 units 1..255
price 1 for 0.10
price 51 for 5.00
credit every 1..255
bonus 0..1 every 1..255
bonus 0..1 every 1..255
limit 10.00
END
expect_exit 0 "$PROGRAM" no_change
expect_text out '1 credit every 100 units'

# Most of these bonus settings can't be reached within the limit, so they mustn't take up the time.
cat > three_bonuses <<'END'
coin 20c 0.20 units 1..255
coin 50c 0.50 units 1..255
coin $1 1.00 units 1..255
coin $2 2.00 units 1..255
token brass 0.50 units 1..255
price 1 for 1.00
price 3 for 2.00
price 8 for 5.00
credit every 1..255
bonus 0..255 every 1..255
bonus 0..255 every 1..255
bonus 0..255 every 1..255
limit 20.00
END
expect_exit 1 "$PROGRAM" three_bonuses --time-limit 45s
expect_text out '1 credit every 50 units'

# Bills that are past their range leave many settings almost equally far off. Each search has to end.
for coins in '20 50 100 200 500 1000 2000' '5 10 25 100 500 1000 2000'; do
  for prices in '22:500 48:1000 100:2000' '83:2000' '22:500 250:5000'; do
    for top in 99 255; do
      printf 'price 1 for 25\ncredit every 1..%s\nlimit 10000\n' "$top" > bills
      for value in $coins; do echo "coin c$value $value units 1..$top"; done >> bills
      for price in $prices; do echo "price ${price%:*} for ${price#*:}"; done >> bills
      for _ in 1 2; do echo "bonus 0..$top every 1..$top"; done >> bills
      expect_exit 1 "$PROGRAM" bills --time-limit 30s
    done
  done
done
expect_exit 1 "$PROGRAM" --fair bills --time-limit 30s

# The largest limit is a million steps.
cat > largest <<'END'
coin cent 0.01 units 1..99
coin quarter 0.25 units 1..99
price 1 for 0.25
price 3 for 0.50
credit every 1..99
bonus 0..9 every 1..99
limit 10000.00
END
expect_exit 0 "$PROGRAM" largest
expect_text out '1 credit every 50 units'

# The same limit where nothing is exact, so the card has to weaken its lines.
cat > largest_inexact <<'END'
coin 10p 0.10 units 1..15
coin £2 2.00 units 1..15
price 1 for 0.10
price 30 for 1.00
credit every 2
limit 100000.00
END
expect_exit 1 "$PROGRAM" largest_inexact
expect_text out 'Good for any coins, in any order, up to 100000.00.'
expect_text out 'Too few credits'

# Five optional coins, two bonuses and ranges to 99, where no board can count both 5c and $10.
cat > five_optional <<'END'
coin 5c 0.05 units 1..99 optional
coin 25c 0.25 units 1..99 optional
coin $1 1.00 units 1..99 optional
coin $5 5.00 units 1..99 optional
coin $10 10.00 units 1..99 optional
price 1 for 0.40
price 3 for 1.00
price 7 for 2.00
price 20 for 5.00
credit every 1..99
bonus 0..99 every 1..99
bonus 0..99 every 1..99
limit 50.00
END
expect_exit 5 "$PROGRAM" --fair five_optional --time-limit 10s
expect_text out 'Not accepted: $5, $10.'

# The largest limit, with coins to turn off and credits to give away.
cat > largest_fair <<'END'
coin 10p 0.10 units 1..15 optional
coin 50p 0.50 units 1..15 optional
coin £1 1.00 units 1..15 optional
coin £2 2.00 units 1..15 optional
coin £5 5.00 units 1..15 optional
price 1 for 0.30
price 2 for 0.50
price 5 for 1.00
credit every 1..15
bonus 0..3 every 1..15
limit 100000.00
END
expect_exit 5 "$PROGRAM" --fair largest_fair
expect_text out 'Not accepted: £2, £5.'
expect_text out 'At most: 1 credit, first at 0.20'

# The largest limit with a hundred coins. The last buys more than its change, so it gets no line.
printf 'coin last 100 units 101\nprice 1 for 1\ncredit every 1\nlimit 1000000\n' > many_coins
for value in $(seq 1 99); do echo "coin c$value $value units $value"; done >> many_coins
expect_exit 1 "$PROGRAM" --each-coin many_coins
grep -B1 'Good for any coins' out > last_line
expect_text last_line '99  99 credits'

# There are far too many ways to turn these coins off, so the time limit has to stop that too.
printf 'coin one 1 units 0\nprice 1 for 1\ncredit every 1\nlimit 50\n' > many_optional
for value in $(seq 2 41); do echo "coin c$value $value units 1..99 optional"; done >> many_optional
expect_exit 4 "$PROGRAM" --fair many_optional --time-limit 1s
expect_text out 'the search ran out of time'

# At the largest limit, a search that's given 1 s has to end with its whole report within 3 s more.
expect_on_time() {
  expect_exit 4 timeout 4 "$PROGRAM" --time-limit 1s "$@"
  expect_text out 'Price card'
  expect_text out 'this way, where the prices ask for'
}

write_euros() {
  printf 'credit every 1..255\nlimit 10000\n'
  for _ in 1 2; do echo 'bonus 0..255 every 1..255'; done
  for value in 0.01 0.02 0.05 0.10 0.20 0.50 1 2 5 10 20; do
    echo "coin c$value $value units 1..255"
  done
  for price in "$@"; do echo "price ${price%:*} for ${price#*:}"; done
}

# Each price may have to be weakened for the card, and a high one is slow to judge settings by.
for prices in '1:0.50 3:1 7:2' '1:0.50 3:1 7:2 20:5 45:10 100:20' '1:0.50 3000:1000 40000:9000'; do
  write_euros $prices > euros
  expect_on_time euros
  expect_on_time --fair euros
  sed 's/units .*/& optional/' euros > optional_euros
  expect_on_time --fair --each-coin optional_euros
done

expect_exit 2 "$PROGRAM" missing
expect_text err 'no such file or folder'

# A report that can't be written exits with 3, whatever its verdict would have been.
to_full_disk() { "$@" > /dev/full; }
for sheet in no_change board; do
  expect_exit 3 to_full_disk "$PROGRAM" "$sheet"
  expect_text err 'the output is incomplete'
done

expect_exit 0 "$PROGRAM" --help
expect_text out usage
expect_text out --each-coin
