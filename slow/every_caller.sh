#!/bin/sh
# Runs test/callers.sh on every choice of the package's calls, since the claims that a caller has to
# prove depend on which it uses. Run it from the project's top. It takes a few minutes.
set -eu

set -- ""
for call in clean join relative confine path_map translate; do
  for calls; do set -- "$@" "$calls $call"; done
done

shift  # The first choice has no calls.
test/callers.sh "$@"
