#!/bin/sh
# Adds the package to a new project, and releases the README's examples there. That proves again
# what `must not panic` rests on, without proofs/found, so it finds a proof that only passes here.
set -eu

package=$(cd "$(dirname "$0")/.." && pwd)
scratch=$(mktemp -d)
trap 'rm -rf "$scratch"' EXIT

stet new "$scratch/user" tool empty
cd "$scratch/user"
stet add "$package" local/lineage > report.txt 2>&1 || { cat report.txt; exit 1; }
cat report.txt
if grep -q panic report.txt; then exit 1; fi

blocks() { sed -n "/^\`\`\`$1\$/,/^\`\`\`\$/p" "$package/README.md" | grep -v '^```'; }

# The later examples go at the end of the first one's main, so its closing brace moves after them.
{ blocks stet | grep -vx '}'; echo '}'; } > src/main.stet
stet release
out/main > output.txt
blocks text | diff - output.txt
