#!/bin/sh
# An importer proves again whatever it relies on, and may assume less than the package does.
set -eu

package=$PWD
project=$(mktemp -d)
trap 'rm -rf "$project"' EXIT

stet new "$project/reader" tool empty
cd "$project/reader"
stet add "$package" local/ragged

cat > src/main.stet <<'END'
import local/ragged { Item }

pub proof fn ignores_order(items: [Item<Text>], shuffled: [Item<Text>]) {
  require is_permutation(shuffled, items)

  claim identical(ragged.rows(shuffled, 5), ragged.rows(items, 5))

  ragged.rows_ignore_order(items, shuffled, 5)
}

fn main() {}
END

stet prove
