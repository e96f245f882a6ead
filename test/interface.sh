#!/bin/sh
# Every function that a user can call is in README.md's table of calls. A type that knobs.stet
# exports takes its pub methods along, so a helper has to be internal.
set -eu

functions=$(stet doc knobs.stet --quiet | sed -n 's/^pub fn \([A-Za-z_.]*\).*/\1/p')
test -n "$functions"

status=0
for function in $functions; do
  if ! cut -s -d '|' -f 2 README.md | grep -Eq "\`($function|${function#Tuner.})\("; then
    echo "$function is public, but isn't in README.md's table of calls"
    status=1
  fi
done

exit $status
