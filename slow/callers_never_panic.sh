#!/bin/sh
# Adds the package to a new project, and proves there that a function that calls it never panics.
# A user's proof searches the package's code again, so it can fail where the package's own passes.
set -eu

package=$(cd "$(dirname "$0")/.." && pwd)
scratch=$(mktemp -d)
trap 'rm -rf "$scratch"' EXIT

stet new "$scratch/user" tool empty
cd "$scratch/user"
stet add "$package" local/lineage

cat > src/main.stet <<'END'
import local/lineage { Handlers, Hierarchy }

fn add_core(kinds: Hierarchy, edit handlers: Handlers<Int>) {
  claim never panics

  handlers.add_named(kinds, "Node", :main, "core", 1) catch _ { return }
}

fn main() {}
END

stet prove
