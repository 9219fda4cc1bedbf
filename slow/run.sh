#!/bin/sh
# Runs the scripts in slow/ that are named, or all of them. Run it from the project's top.
set -eu
work=$(mktemp -d)
trap 'rm -rf "$work"' EXIT
[ $# -gt 0 ] || set -- slow/*.stet

stet build
export PROGRAM="$PWD/tmp/main" PORT="${PORT:-7410}"

# The last release before briefs is only built if a script asks for it.
if grep -q OLD_PROGRAM "$@"; then
  mkdir "$work/old"
  git archive d0d356f | tar -x -C "$work/old"
  (cd "$work/old" && stet build)
  export OLD_PROGRAM="$work/old/tmp/main"
fi

for script in "$@"; do
  stet build "$script" --dev -o "$work/script"
  (cd "$(mktemp -d "$work/data.XXXXXX")" && "$work/script")
  echo "$script passed"
done
