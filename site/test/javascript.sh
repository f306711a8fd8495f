#!/bin/sh
# The page runs as JavaScript, but the rules' tests run as native code. This runs them again as
# JavaScript, along with those of the tools and the challenges.
cd "$(dirname "$0")/../.." || exit
exec stet test --js site/src/rules site/src/building site/src/benches
