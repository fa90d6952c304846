// Orders the ancestors of kinds that have several parents, by C3 linearization, and plans the calls
// to the handlers that apply to a kind.

pub module

part batches, clashes, handlers, proofs/ordering

import ./c3 { Link, has_no_repeats, keeps, never_reverses }

// A kind and its parents. A parent that's listed earlier takes precedence.
pub data Declaration { kind: Text, parents: List<Text> = [] }

Declaration is Shown {
  fn text(self) -> Text { "{@kind}({@parents.join(", ")})" }
}

// Why a declaration was refused.
pub type Refusal =
  | already_declared(existing: Declaration, refused: Declaration)
  | unknown_parent(declaration: Declaration, parent: Text)
  | repeated_parent(declaration: Declaration, parent: Text)
  | clash(Clash)

Refusal is Shown {
  fn text(self) -> Text {
    match self {
      :already_declared(existing, refused) =>
        "can't declare {refused}: {existing} is already declared"
      :unknown_parent(declaration, parent) =>
        "can't declare {declaration}: its parent {parent} isn't declared"
      :repeated_parent(declaration, parent) =>
        "can't declare {declaration}: it lists {parent} twice"
      :clash(clash) => "{clash}"
    }
  }
}

pub data UnknownKind { kind: Text }

UnknownKind is Shown {
  fn text(self) -> Text { "the kind {@kind} isn't declared" }
}

// A kind's position in Hierarchy.kinds. A parent's is always lower than its child's.
type Id = Int

// `order` is the kind itself and then its ancestors, from most specific to least.
type Kind { parents: List<Id>, order: List<Id> }

// The kinds that have been declared. Each one's order is worked out when it's declared, so a
// Hierarchy is never impossible.
pub type Hierarchy { kinds: Map<Text, Kind> }
  claim all_are_in_order(@kinds.values())

pub fn Hierarchy.new() -> Hierarchy { Hierarchy { kinds: Map() } }

// Adds a kind whose parents have already been declared. A refusal changes nothing.
pub fn Hierarchy.declare(edit self, kind: Str, parents: [Text] = []) fails Refusal {
  claim if fails { identical(self, old self) }

  declaration = Declaration { kind, parents }
  @refuse_if_declared(declaration)
  parent_ids = @find_parents(declaration)
  match c3.merge(@lists_to_merge(parent_ids)) {
    :merged(ancestors) => {
      spec before = @kinds.values()
      spec merged = ancestors
      added = Kind { parents: parent_ids, order: [@kinds.size] + ancestors }
      proof adding_keeps_all_in_order(before, merged, added)
      spec after = before + [added]
      @kinds[kind] = added
      prove @kinds.values() == after
    }
    :stuck(ring) => fail :clash(@explain(declaration, parent_ids, ring))
  }
}

pub fn Hierarchy.has(self, kind: Str) -> Bool { @kinds.has(kind) }

// Returns the kind and then each of its ancestors once, from most specific to least.
pub fn Hierarchy.order(self, kind: Str) -> List<Text> fails UnknownKind {
  found = @kinds.get(kind) else fail UnknownKind { kind }
  @names(found.order)
}

// Returns every declaration that was accepted, with parents before their children.
pub fn Hierarchy.declarations(self) -> List<Declaration> {
  List.filled_by(@kinds.size, id => @declaration_at(id))
}

fn Hierarchy.refuse_if_declared(self, declaration: Declaration) fails Refusal {
  if @kinds.position(declaration.kind) is some(id) {
    fail :already_declared(@declaration_at(id), declaration)
  }
}

fn Hierarchy.find_parents(self, declaration: Declaration) -> List<Id> fails Refusal {
  claim if succeeds { result.size == declaration.parents.size }
  claim if succeeds {
    every i, id in result { @kinds.position(declaration.parents[i]) == id }
  }

  var ids = Set<Id>()
  for done, parent in declaration.parents {
    invariant ids.size == done
    invariant every i in 0..done { @kinds.position(declaration.parents[i]) == ids.key_at(i) }

    if parent == declaration.kind { fail :clash(cycle_of([declaration])) }
    id = @kinds.position(parent) else fail :unknown_parent(declaration, parent)
    if not ids.add(id) { fail :repeated_parent(declaration, parent) }
  }

  ids.into_list()
}

// C3 merges each parent's order, and last of all the list of parents itself.
fn Hierarchy.lists_to_merge(self, parents: [Id]) -> List<List<Id>> {
  proved require every parent in parents { 0 <= parent < @kinds.size }
  claim result.size == parents.size + 1 and result[parents.size] == parents
  claim every i, parent in parents { result[i] == @kinds.values()[parent].order }

  var lists = parents.map(parent => copy @kinds.value_at(parent).order)
  lists.push(parents)
  lists
}

fn Hierarchy.declaration_at(self, id: Id) -> Declaration {
  Declaration { kind: @kinds.key_at(id), parents: @names(@kinds.value_at(id).parents) }
}

fn Hierarchy.names(self, ids: [Id]) -> List<Text> { ids.map(id => copy @kinds.key_at(id)) }
