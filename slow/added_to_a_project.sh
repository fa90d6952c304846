#!/bin/sh
# Adds the package to a new project, and releases the README's example there. That proves again
# what `must not panic` rests on, without proofs/found, so it finds a proof that only passes here.
set -eu

package=$(cd "$(dirname "$0")/.." && pwd)
scratch=$(mktemp -d)
trap 'rm -rf "$scratch"' EXIT

stet new "$scratch/user" tool empty
cd "$scratch/user"
stet add "$package" local/lineage > report.txt 2>&1 || { cat report.txt; exit 1; }
cat report.txt
if grep -q panic report.txt; then exit 1; fi

sed -n '/^```stet$/,/^```$/{/^```/!p;}' "$package/README.md" > src/main.stet
stet release
out/main > output.txt
diff - output.txt <<'END'
Citation Quote Link Node
write the address
write the node
Quote Node Draft
write a draft
fix the spelling
check the links
can't declare Odd(Node, Link): Link(Node) puts Link before its parent Node; Odd(Node, Link) lists Node before Link
END
