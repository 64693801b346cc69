#!/bin/sh
# An importer proves again whatever it relies on, and may assume less than the package does.
# So this uses each public law from a new project.
set -eu

package=$PWD
project=$(mktemp -d)
trap 'rm -rf "$project"' EXIT

stet new "$project/reader" tool empty
cd "$project/reader"
stet add "$package" local/ragged
cp "$package/slow/importer/main.stet" src/main.stet

laws=$(sed -n 's/^pub proof fn \([a-z_]*\).*/\1/p' "$package"/laws/*.stet)
for law in $laws; do
  grep -q "ragged\.$law(" src/main.stet || { echo "The importer has to cite $law."; exit 1; }
done

stet prove
