#!/bin/sh
# Releases and runs programs that say `must not panic` or `must terminate`, in a project of their
# own. Such a release proves for itself that the package's code is safe, and can fail where the
# package's own proofs pass.
set -eu

package=$PWD
project=$(mktemp -d)
trap 'rm -rf "$project"' EXIT
cd "$project"
stet new . tool empty > log 2>&1 && stet add "$package" local/wrappoly > log 2>&1 || {
  cat log
  exit 1
}

no_panic='must not panic'
ends='must terminate'
both="$no_panic
$ends"
status=0

# Takes the `must` lines, the rest of a program, what it should print, and its arguments.
check() {
  printf '%s\n\nimport local/wrappoly { Polynomial }\n\n%s\n' "$1" "$2" > src/main.stet
  expected=$3
  shift 3
  stet release > log 2>&1 && out/main "$@" > log 2>&1 && [ "$(cat log)" = "$expected" ] && return

  echo "This program should be released, and print $expected:"
  cat src/main.stet log
  status=1
}

short='fn main() { Console.print("{Polynomial(8, [7, 3, 16]).distance(0, 44) else 0}") }'
check "$no_panic" "$short" 2
check "$ends" "$short" 2

check "$both" 'fn main() {
  p = Polynomial(8, [0, 2])
  found = [p.distance(1, 1), p.distance(1, 128), p.distance(1, 0), p.distance(1, 3)]
  Console.print(found.map(d => if d is some(steps) { "{steps}" } else { "none" }).join(" "))
}' '0 7 8 none'

check "$both" 'fn main() {
  far = Polynomial(64, [1, 3, 2]).distance(42, 14311522178659091731) else 0
  farthest = Polynomial(64, [1, 1]).distance(1, 0) else 0
  Console.print("{far} {farthest}")
}' '1234567890123456789 18446744073709551615'

every_call=$(sed '1,/^import /d' "$package/tests/every_call.stet")

# Takes the `must` lines, and that program with some or all of its calls.
check_calls() {
  check "$1" "$2" "$(printf '%s\n' "$2" | sed -n 's|.*// => ||p')" 8 7,3,16 2 256 300
}

for lines in "$no_panic" "$ends" "$both"; do check_calls "$lines" "$every_call"; done

# What a release proves depends on what else the program calls, so each call is made alone too.
for line in $(printf '%s\n' "$every_call" | sed -n '\|// => |='); do
  check_calls "$both" "$(printf '%s\n' "$every_call" | sed "$line!{\|// => |d;}")"
done

# A call that's added to the package has to be added there too. `stet doc` lists those of every part
# of the module. `new` is written `Polynomial(…)`.
public_name='s/^(pub|export) (inline )?fn ([A-Za-z]+\.)?([a-z0-9_]+).*/\4/p'
names=$(cd "$package" && stet doc wrappoly.stet --quiet | sed -nE "$public_name")
[ -n "$names" ] || { echo "stet doc lists no public calls." && status=1; }
for name in $names; do
  case "$every_call .new(" in
    *".$name("*) ;;
    *) echo "tests/every_call.stet doesn't call $name." && status=1 ;;
  esac
done

exit $status
