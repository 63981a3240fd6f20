#!/bin/sh
# Grows all 9,999 forests, and checks that each has a good hunt in it and is the one that people's
# notebooks were written in. Run it from the project's top.
set -e

check() {
  answer=$(stet eval site/src/rules/forest.tests "$1" </dev/null)
  echo "$answer"
  case "$answer" in
    *"=> $2") ;;
    *) echo "It should be $2." && exit 1 ;;
  esac
}

while read -r first fingerprint; do
  check "poor_forests($first, $first + 999)" "[]"
  check "fingerprint_of_forests($first, $first + 999)" "$fingerprint"
done <<END
1 1600750123
1001 980184692
2001 3300718272
3001 92474868
4001 2273297320
5001 3183639691
6001 2909635270
7001 4188474767
8001 1030490158
9000 527910758
END
