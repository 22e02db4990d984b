#!/bin/sh
# Tests the built program's plan command: a plan, a pipe that's named twice, and a refusal.
set -eu

echo '10.0.0.0/16-24 AS1' > current
echo '10.0.0.0/16 AS1' > target
echo '10.0.0.0/16 AS1' > routes
cat > expected <<'END'
Steps:
  0: the current authorizations
  1: add 10.0.0.0/16-16 AS1
  2: remove 10.0.0.0/16-24 AS1
Routes, at each step:
  10.0.0.0/16 AS1: valid at 0-2
END
"$PROGRAM" plan --current current --target target --routes routes > out
diff expected out

# A pipe can only be read once, even if it's named twice.
cat routes | "$PROGRAM" plan --current current --target target \
  --routes /dev/stdin --routes /dev/stdin > out
diff expected out

echo '10.0.1.0/24 AS1' >> routes
code=0
"$PROGRAM" plan --current current --target target --routes routes 2> err || code=$?
test "$code" = 1
grep -qF '10.0.1.0/24 AS1' err
