#!/bin/sh
# Tries the built command, $PROGRAM, on real files. It runs in an empty folder.
set -eu

cat > rules.json <<'END'
{"deadlines": {"first_use_months": 12, "suspension_months": 6, "continuous_use_days": 1},
 "spacing": [{"band": "100-200", "within_degrees": 2}]}
END
cat > history.json <<'END'
[{"date": "2020-01-01", "event": "file", "filing": "A", "position": 1, "bands": ["100-150"]},
 {"date": "2020-06-01", "event": "file", "filing": "B", "position": 2, "bands": ["100-200"]},
 {"date": "2020-06-01", "event": "arrive", "satellite": "S", "filing": "B", "bands": ["100-200"]}]
END

for day in 2021-01-01 2021-01-02; do
  "$PROGRAM" rules.json history.json --on $day --filing B
done > out

diff - out <<'END'
Filing  MHz      Priority    Standing   Next action  Coordinate with
B       100-150  2020-06-01  pending    coordinate   A
B       150-200  2020-06-01  protected  none
Filing  MHz      Priority    Standing   Next action  Coordinate with
B       100-200  2020-06-01  protected  none
END

code=0
"$PROGRAM" rules.json rules.json > out 2> err || code=$?
test $code = 1
test ! -s out
grep -q 'in the history' err

# A report that can't be written is an error, whether it's a table or JSON.
for format in "" --json; do
  code=0
  "$PROGRAM" rules.json history.json $format > /dev/full 2> err || code=$?
  test $code = 3
  grep -q 'the report is incomplete' err
done
