#!/bin/sh
# Tests the output and exit codes of the built program, $PROGRAM. It runs in an empty folder.
set -e
set -u

# Runs a command, saves what it prints in the files out and err, and checks its exit code.
expect_exit() {
  expected_code=$1
  shift
  code=0
  "$@" > out 2> err || code=$?
  if [ "$code" != "$expected_code" ]; then
    echo "$*: expected exit code $expected_code, but got $code: $(cat err)"
    exit 1
  fi
}

expect_text() {
  grep -qF -- "$2" "$1" || { echo "expected '$2' in $1, but got: $(cat "$1")"; exit 1; }
}

# This is the example that README.md begins with.
printf 'aaazbbbzcccz###Aeeezfffzgggz' > tiny.raw
expect_exit 0 "$PROGRAM" tiny.raw --width 7 --bits 8 --out clean.raw
expect_text err 'liftdust: 1 row read, 5 pixels filled, 0 areas left to retouch'
printf 'aaazbbbzccczdddzeeezfffzgggz' | cmp - clean.raw

printf 'abczdefzghizjklz' > scan
expect_exit 0 "$PROGRAM" scan --width 2 --bits 8
cmp scan out

expect_exit 1 "$PROGRAM" scan --width 3 --bits 8
expect_text err 'the scan ends 4 bytes into row 1'

ln -s scan link
expect_exit 2 "$PROGRAM" scan --width 1 --out link
expect_text err 'the scan itself'

expect_exit 2 "$PROGRAM" --width 1 --out scan < scan
expect_text err 'the scan itself'

# However the shell connects the scan to an output, the run is refused and the scan stays as it was.
cp scan original
ln scan hard_link
for input in 'scan' 'link' '< scan' '<> scan' '- < hard_link'; do
  for output in '1<> scan' '>> scan' '>> hard_link' '--out /dev/stdout >> scan' '--out scan' \
    '--list scan' '--list /dev/stdout --out new >> scan' '2<> scan' '2>> scan' '>> scan 2>&1' \
    '--height 2 --mask scan' '--height 2 --mask - --out new >> scan'; do
    expect_exit 2 sh -c "\"\$PROGRAM\" --width 1 $input $output"
    cmp scan original
    case $output in
      *2*) ;;
      *) expect_text err 'the scan itself' ;;
    esac
  done
done

# Nor may the list or a message replace the picture, or get mixed into it.
for outputs in '--list both > both' '--out both 2> both' '> both 2>&1'; do
  expect_exit 2 sh -c "\"\$PROGRAM\" scan --width 1 $outputs"
done

expect_exit 0 sh -c '"$PROGRAM" scan --width 1 --list /dev/stdout | cat'
expect_text err '--list is the same as standard output'

ln -s not_yet link_to_not_yet
expect_exit 2 "$PROGRAM" scan --width 1 --out link_to_not_yet --list not_yet
expect_text err '--list is the same as --out'

# Sharing a log or a device does no harm.
expect_exit 0 sh -c '"$PROGRAM" scan --width 1 --out new > log 2>&1'
expect_exit 0 sh -c '"$PROGRAM" scan --width 1 > /dev/null 2>&1'
expect_exit 1 sh -c '"$PROGRAM" --width 1 < /dev/null > /dev/null'

expect_exit 0 "$PROGRAM" --width 1 --out copy < scan
cmp scan copy

# The list of damage isn't lost silently.
if printf 'aaaz###!' | "$PROGRAM" --width 2 --bits 8 --out unlisted 2> /dev/full; then exit 1; fi
test ! -e unlisted

# Nor is the mask.
mkdir folder
for mask in '- > /dev/full' '/dev/full' 'folder' 'missing/mask'; do
  expect_exit 2 sh -c "\"\$PROGRAM\" scan --width 1 --height 2 --out unmasked --mask $mask"
  test ! -e unmasked
done

expect_exit 0 "$PROGRAM" --help
expect_text out usage
