#!/bin/sh
# Tests the output and exit codes of the built program, $PROGRAM. It runs in an empty folder.
set -eu

# Runs a command, saves what it prints in the files out and err, and checks its exit code.
expect_exit() {
  expected_code=$1
  shift
  code=0
  "$@" > out 2> err || code=$?
  if [ "$code" != "$expected_code" ]; then
    echo "$*: expected exit code $expected_code, but got $code: $(cat err)"
    exit 1
  fi
}

expect_text() {
  grep -qF -- "$2" "$1" || { echo "expected '$2' in $1, but got: $(cat "$1")"; exit 1; }
}

printf 'bed 600 400\ndot 1\nspeed 300\nacceleration 3000\ndelay 250\n' > machine
echo 'rect 60 45 10 3 1' > art
expect_exit 0 "$PROGRAM" machine art
expect_text out 'sweep 10.500 30.000 63.000'
expect_text out 'run 99750.000 109750.000 60'
expect_text err '1 sweep in 1 pass'

expect_exit 0 "$PROGRAM" machine art -o job -p burn.svg
expect_text job 'sweep 10.500 30.000 63.000'
expect_text burn.svg 'M45 10H48v1H45z'

# Either side may be a pipe.
expect_exit 0 bash -c '"$PROGRAM" machine <(cat art) -o piped -p >(cat > /dev/null)'
diff job piped

# One output may be piped while the other is saved, however long it is.
echo 'rect 60 45 0 3 400' > long
sed 's/^dot 1$/dot 0.05/' machine > fine
expect_exit 0 "$PROGRAM" fine long -o long.job -p long.svg
"$PROGRAM" fine long -o /dev/stdout -p second.svg 2> err | cmp - long.job
"$PROGRAM" fine long -o second.job -p /dev/stdout 2> err | cmp - long.svg
cmp second.job long.job
cmp second.svg long.svg

# The two outputs can't share a file, through standard output or through a link.
expect_exit 2 "$PROGRAM" machine art -p out
expect_text err 'standard output would overwrite out'
ln -s unmade link
expect_exit 2 "$PROGRAM" machine art -o unmade -p link
expect_text err 'unmade would overwrite link'

echo 'rect 60 5 10 3 1' > edge
expect_exit 1 "$PROGRAM" machine edge
expect_text err 'too near the side of the bed'

expect_exit 2 "$PROGRAM" machine missing
expect_text err 'no such file or folder'

expect_exit 0 "$PROGRAM" --help
expect_text out usage
