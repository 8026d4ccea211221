#!/bin/sh
# Runs the built program on many lots, on one lot with many trays, on very large counts, and on
# lots of nine tests, in which every set has to be compared.
set -eu

awk 'BEGIN {
  print "trays,seeds_per_tray,rate_from,rate_to,max_gap"
  for (trays = 2; trays <= 8; trays++) for (size = 25; size <= 250; size += 25)
    for (rate = 0; rate <= 100; rate++) print trays "," size "," rate "," rate ",10"
  print "100000,100,90,90,20"
  print "1,100000000,50,50,0"
  print "1,100000000000000,100,100,0"
}' > table.csv

awk 'BEGIN {
  print "lot,tray,sown,sprouted"
  for (lot = 0; lot < 10000; lot++) for (tray = 0; tray < 4; tray++)
    print "L" lot "," tray ",100," (lot % 90 + tray)
  for (tray = 0; tray < 100000; tray++) print "wide," tray ",100," (tray % 2 ? 85 : 95)
  print "huge,1,100000000,50000000"
  print "largest,1,100000000000000,100000000000000"
}' > trays.csv

"$PROGRAM" trays.csv --table table.csv | tr -s ' ' | tail -n 5 > out
diff - out <<'END'
wide 100000 10000000 9000000 90.00 89.98 90.02 10.00 20.00 pass
huge 1 100000000 50000000 50.00 49.99 50.01 0.00 0.00 pass
largest 1 100000000000000 100000000000000 100.00 99.99 100.00 0.00 0.00 pass

10,003 lots: 10,003 within tolerance, 0 to retest, 0 not covered by the table
END

"$PROGRAM" trays.csv --table table.csv --whole | tr -s ' ' | tail -n 5 > out
diff - out <<'END'
wide 100000 10000000 9000000 90 89 91 10.00 20.00 pass
huge 1 100000000 50000000 50 49 51 0.00 0.00 pass
largest 1 100000000000000 100000000000000 100 99 100 0.00 0.00 pass

10,003 lots: 10,003 within tolerance, 0 to retest, 0 not covered by the table
END

awk 'BEGIN {
  print "tests,seeds_per_test,rate_from,rate_to,max_gap"
  for (tests = 2; tests <= 9; tests++) for (rate = 0; rate <= 100; rate++)
    print tests ",400," rate "," rate ",0"
  print "9,11111111111111,100,100,0"
}' > between.csv

echo "1,11111111111111,100,100,0" >> table.csv
awk 'BEGIN {
  print "lot,test,tray,sown,sprouted"
  for (lot = 0; lot < 1000; lot++) for (test = 1; test <= 9; test++)
    for (tray = 0; tray < 4; tray++) print "L" lot "," test "," tray ",100," (lot % 90 + test)
  for (test = 1; test <= 9; test++) print "largest," test ",1,11111111111111,11111111111111"
}' > retests.csv

code=0
"$PROGRAM" retests.csv --table table.csv --between between.csv > report || code=$?
[ "$code" = 1 ]
tr -s ' ' < report | tail -n 3 > out
diff - out <<'END'
largest 1+2+3+4+5+6+7+8+9 9 99999999999999 99999999999999 100.00 99.99 100.00 0.00 0.00 pass

1,001 lots: 1 within tolerance, 1,000 to retest, 0 not covered by the table
END
