#!/bin/sh
# Adds the package to a new project, and proves there that no caller of it can panic.
# A user's proof searches the package's code again, so it can fail where the package's own passes.
set -eu

package=$(cd "$(dirname "$0")/.." && pwd)
scratch=$(mktemp -d)
trap 'rm -rf "$scratch"' EXIT

stet new "$scratch/user" tool empty
cd "$scratch/user"
stet add "$package" local/lineage

cat > src/main.stet <<'END'
import local/lineage { Clash, Declaration, Demand, Handlers, Hierarchy, Role }

fn add_core(kinds: Hierarchy, edit handlers: Handlers<Int>) {
  claim never panics

  handlers.add_named(kinds, "Node", :main, "core", 1) catch _ { return }
}

fn start(batch: [Declaration]) {
  claim never panics

  _ = Handlers<Int>.new()
  _ = Hierarchy.new()
  _ = Hierarchy.of(batch) catch _ { return }
}

fn declare(edit kinds: Hierarchy, kind: Str, parents: [Text], batch: [Declaration]) {
  claim never panics

  kinds.declare(kind, parents) catch _ {}
  kinds.declare_all(batch) catch _ {}
}

fn ask(kinds: Hierarchy, kind: Str, mix: [Text]) {
  claim never panics

  _ = kinds.has(kind)
  _ = kinds.declarations()
  _ = kinds.order(kind) catch _ {}
  _ = kinds.mixed_order(mix) catch _ {}
}

fn explain(clash: Clash, demand: Demand) {
  claim never panics

  _ = clash.declarations()
  _ = demand.reason()
}

fn add(kinds: Hierarchy, edit handlers: Handlers<Int>, kind: Str, role: Role, names: [Text]) {
  claim never panics

  handlers.add(kinds, kind, role, 1) catch _ {}
  for i, name in names {
    handlers.add_named(kinds, kind, role, name, i, names[..i], names[i + 1..]) catch _ {}
  }
}

fn change(edit handlers: Handlers<Int>, kind: Str, role: Role, name: Str) {
  claim never panics

  handlers.replace(kind, role, name, 2) catch _ {}
  handlers.remove(kind, role, name)
  handlers.remove_all(name)
}

fn plan(kinds: Hierarchy, handlers: Handlers<Int>, kind: Str, role: Role, mix: [Text]) {
  claim never panics

  _ = handlers.added_to(kind, role)
  _ = handlers.plan(kinds, kind) catch _ {}
  _ = handlers.mixed_plan(kinds, mix) catch _ {}
}

fn report(edit kinds: Hierarchy, edit handlers: Handlers<Text>, kind: Str, names: [Text]) -> Text {
  claim never panics

  kinds.declare(kind, names) catch refusal { return "{refusal}" }
  handlers.add_named(kinds, kind, :main, "core", "", names) catch refusal { return "{refusal}" }
  handlers.replace(kind, :main, kind, "") catch refusal { return "{refusal}" }
  _ = handlers.mixed_plan(kinds, names) catch refusal { return "{refusal}" }
  ""
}

fn main() {}
END

# A call that the package gains has to be added above.
public=$(cd "$package" && cat lineage.stet $(grep -l '^part of lineage$' *.stet))
for call in $(printf '%s\n' "$public" | sed -n 's/^pub fn [A-Za-z]*\.\([a-z_]*\).*/\1/p'); do
  grep -q "\.$call(" src/main.stet || { echo "nothing calls $call"; exit 1; }
done

stet prove
