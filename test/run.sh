#!/bin/sh
# Runs the built program, $PROGRAM, on very large surveys and at the ends of its ranges.
set -eu

# Designs the survey on standard input, checks the exit code, and checks that the sheet is XML.
expect_exit() {
  code=0
  "$PROGRAM" - --svg sheet.svg > report || code=$?
  [ "$code" = "$1" ] || { echo "$2: expected exit code $1, but got $code"; exit 1; }
  python3 -c 'import xml.parsers.expat as x; x.ParserCreate().ParseFile(open("sheet.svg", "rb"))'
  if grep -q 'NaN\|[" ,-]inf' sheet.svg; then echo "$2: a coordinate isn't finite"; exit 1; fi
}

expect_text() {
  grep -qF -- "$1" report || { echo "expected '$1', but got: $(head report)"; exit 1; }
}

# Prints 10,000 pipes under level ground. The argument says where manhole i drains to.
town() {
  printf 'cover 1\nclearance 0.3\nsize 200 flattest 1:100 steepest 1:10\n'
  printf 'plant M0 ground 10 invert 8.5\n'
  awk "BEGIN { for (i = 1; i <= 10000; i++) {
    print \"manhole M\" i \" ground 10\"
    print \"pipe M\" i \" M\" $1 \" length 50 size 200\"
    print \"crossing Gas at 20 top 8.3 size 200\"
  } }"
}

town '(i - 1)' | expect_exit 1 "one long line"
expect_text 'reaches M0 at -4992.201'
expect_text 'Forced down by Gas, at 20.000 along the pipe from M10000 to M9999'

# The line would just reach this inlet if it crossed nothing, so every crossing is a suspect.
town '(i - 1)' | sed 's/invert 8.5/invert -4991.2/; /pipe M10000 /a crossing Duct at 45 top 7.4 size 50' |
  expect_exit 1 "one long line that goes under two crossings"
expect_text 'Forced down by Duct'
expect_text 'the first crossing to force it too low is Gas, at 20.000 along the pipe from M10000 '

town 'int(i / 2)' | expect_exit 1 "a tree"
expect_text 'reaches M0 at 0.799'

town '(i > 1)' | expect_exit 1 "one junction"
expect_text 'reaches M0 at 6.799'

town 0 | expect_exit 1 "every pipe to the plant"
[ "$(grep -c 'Forced down by Gas' report)" = 10000 ]

expect_exit 0 "the longest and steepest pipe" <<END
cover 0
size 1 flattest 1:1000000 steepest 1:1
manhole "<A> & 排水" ground 10000
plant B ground -9999.999 invert -10000
pipe "<A> & 排水" B length 10000 size 1
END
expect_text 'at -10000.000, level with the inlet'

expect_exit 1 "the shortest and deepest pipe" <<END
cover 10000
size 10000000 flattest 1:1 steepest 1:1 wall 10000000
manhole A ground -10000
plant B ground 10000 invert 10000
pipe A B length 0.001 size 10000000
END
expect_text 'at -40000.001'
grep -qF 'Heights are drawn at 0.000000005 times' sheet.svg
