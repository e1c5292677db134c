#!/bin/sh
# Gives each comparison a value of every type, as a caller would, and confirms that the compiler
# refuses just those of the wrong kind. It runs in the package's folder.
set -euf

program=tmp/wrong_kinds.stet
mkdir -p tmp
trap 'rm -f $program' EXIT

# Checks a program that makes this call, and leaves what the compiler said in $report.
compiles() {
  cat > $program <<STET
import matchmaker

pub fn condition() -> matchmaker.Condition { matchmaker.their("x").$1 }
STET
  report=$(stet check $program 2>&1)
}

fail() {
  printf '%s\n%s\n' "$1" "$report" >&2
  exit 1
}

# The reason matters, since a typing mistake wouldn't compile either.
confirm_refused() {
  if compiles "$1"; then fail "$1 compiles"; fi
  case $report in
    *'unmet-trait: This needs `matchmaker.'*'Kind`'*) ;;
    *) fail "$1 is refused for another reason" ;;
  esac
}

# Takes some methods, the values that they take, and the values that they refuse.
confirm() {
  for method in $1; do
    for value in $2; do compiles "$method($value)" || fail "$method($value) doesn't compile"; done
    for value in $3; do confirm_refused "$method($value)"; done
  done
}

numbers='64 64.5'
others='"2.1" Text("2.1") true'
lists='[1] ["cuda","rdma"] [1,2][..] List<Text>()'
unchecked='matchmaker.my("x") matchmaker.Value.flag(true) matchmaker.Operand.my("x")'

confirm 'below at_most above at_least' "$numbers $unchecked" "$others $lists"
confirm 'equals differs_from includes excludes' "$numbers $others $unchecked" "$lists"
confirm 'is_one_of is_none_of' "$lists $unchecked" "$numbers $others"

for call in 'at_least("2.1")' 'below(true)' 'at_most([1])' 'equals(["cuda"])' \
  'differs_from(["a", "b"])' 'includes(["cuda", "rdma"])' 'excludes(["cuda"])' \
  'is_one_of("vision")' 'is_none_of(64)'; do
  confirm_refused "$call"
done
