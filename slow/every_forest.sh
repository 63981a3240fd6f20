#!/bin/sh
# Grows all 9,999 forests, and checks that each has a good hunt in it. Run it from the project's top.
set -e
for first in 1 1001 2001 3001 4001 5001 6001 7001 8001 9000; do
  answer=$(stet eval site/src/rules/forest.tests "poor_forests($first, $first + 999)")
  echo "$answer"
  case "$answer" in
    *"[]") ;;
    *) exit 1 ;;
  esac
done
