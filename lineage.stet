// Orders the ancestors of kinds that have several parents, by C3 linearization, and plans the calls
// to the handlers that apply to a kind.

pub module

must not panic
must terminate

part batches
part clashes
part handlers
part laws
part mixes
part plans
part slots
part proofs/batching
part proofs/blaming
part proofs/chaining
part proofs/mixing
part proofs/naming
part proofs/ordering
part proofs/planning
part proofs/refusing
part proofs/registering

import ./c3 { could_come_next, is_c3_merge, is_first_choice }
import ./lineups { Lineup, Ring, can_be_met, has_name, is_best_order, is_made, is_ring_among }
import ./rings { Edge, ListEdge, are_joined, is_path, is_ring, ring_text }
import ./sequences { has_no_repeats, is_before, keeping_is_transitive, keeps }

// A kind and its parents. A parent that's listed earlier takes precedence.
pub data Declaration { kind: Text, parents: List<Text> = [] }

Declaration is Shown {
  fn text(self) -> Text { "{@kind}({@parents.join(", ")})" }
}

// Why a declaration was refused. A kind is only already declared if it was there before the call. A
// new one that a batch has twice is repeated.
pub type Refusal =
  | already_declared(existing: Declaration, refused: Declaration)
  | repeated_kind(earlier: Declaration, later: Declaration)
  | unknown_parent(declaration: Declaration, parent: Text)
  | repeated_parent(declaration: Declaration, parent: Text)
  | clash(Clash)

Refusal is Shown {
  fn text(self) -> Text {
    match self {
      :already_declared(existing, refused) =>
        "can't declare {refused}: {existing} is already declared"
      :repeated_kind(earlier, later) => "can't declare {later}: the batch also has {earlier}"
      :unknown_parent(declaration, parent) =>
        "can't declare {declaration}: its parent {parent} isn't declared"
      :repeated_parent(declaration, parent) =>
        "can't declare {declaration}: it lists {parent} twice"
      :clash(clash) => "{clash}"
    }
  }
}

pub data UnknownKind { kind: Text }

UnknownKind is Shown {
  fn text(self) -> Text { "the kind {@kind} isn't declared" }
}

// A kind's position in Hierarchy.kinds. A parent's is always lower than its child's.
type Id = Int

// `order` is the kind itself and then its ancestors, from most specific to least.
type Kind { parents: List<Id>, order: List<Id> }

// The kinds that have been declared. Each one's order is worked out when it's declared, so a
// Hierarchy is never impossible.
pub type Hierarchy { kinds: Map<Text, Kind> }
  claim all_are_in_order(@kinds.values())
  claim all_follow_c3(@kinds.values())

pub fn Hierarchy.new() -> Hierarchy {
  claim every kind: Text { not result.has(kind) }

  Hierarchy { kinds: Map() }
}

// Adds a kind whose parents have already been declared. A refusal changes nothing.
pub fn Hierarchy.declare(edit self, kind: Str, parents: [Text] = []) fails Refusal {
  claim if succeeds {
    not (old self).has(kind) and @has(kind) and @parents_of(kind) == parents
  }

  claim if fails { identical(self, old self) } else { @extends(old self) }
  claim every other: Text { other == kind or @agrees_with(old self, other) }

  claim if fails refusal { @justifies(refusal, Declaration { kind, parents }) }

  // A new kind with known parents is only refused if no order at all would satisfy them.
  claim if fails and not @has(kind) and parents.all(parent => @has(parent)) {
    every order: List<Text> { not @satisfies(order, parents) }
  }

  declaration = Declaration { kind, parents }
  @refuse_if_declared(declaration)
  parent_ids = @find_parents(declaration)
  match c3.merge(@lists_to_merge(parent_ids)) {
    :merged(ancestors) => {
      spec earlier = self
      spec before = @kinds.values()
      spec merged = ancestors
      added = Kind { parents: parent_ids, order: [@kinds.size] + ancestors }
      proof adding_keeps_all_in_order(before, merged, added)
      proof adding_follows_c3(before, merged, added)
      spec after = before + [added]
      @kinds[kind] = added
      prove @kinds.values() == after
      prove every other: Text { other == kind or @agrees_with(earlier, other) }
    }
    :stuck(ring) => {
      prove every order: List<Text> { not @satisfies(order, parents) } by {
        ids_satisfy_too(self, order, parents, parent_ids)
      }

      demands = @explain(ring, parent_ids, declaration)
      fail :clash(Clash { refused: declaration, demands })
    }
  }
}

pub fn Hierarchy.has(self, kind: Str) -> Bool { @kinds.has(kind) }

// Returns the kind and then each of its ancestors once, from most specific to least.
pub fn Hierarchy.order(self, kind: Str) -> List<Text> fails UnknownKind {
  claim fails == not @has(kind)
  claim if succeeds {
    result == @order_of(kind) and result[0] == kind and has_no_repeats(result)
  }

  claim if succeeds { @satisfies(result, @parents_of(kind)) }
  claim if succeeds {
    every ancestor in result { @has(ancestor) and keeps(result, @order_of(ancestor)) }
  }

  // Of the orders that would do, it's C3's.
  claim if succeeds { is_c3_merge(result[1..], @lists_for(@parents_of(kind))) }

  // Nothing gets in but by way of a parent.
  claim if succeeds {
    every ancestor in result {
      ancestor == kind or any parent in @parents_of(kind) { @order_of(parent).has(ancestor) }
    }
  }

  // No kind in the order is ever overridden by its own parent.
  claim if succeeds {
    every i, child in result, j, parent in result {
      if @parents_of(child).has(parent) { i < j }
    }
  }

  found = @kinds.get(kind) else fail UnknownKind { kind }
  proof names_are_in_order(self, kind)
  proof names_follow_c3(self, kind)
  @names(found.order)
}

// Returns every declaration that was accepted, with parents before their children.
pub fn Hierarchy.declarations(self) -> List<Declaration> {
  claim every kind: Text {
    @has(kind) == any declaration in result { declaration.kind == kind }
  }

  claim has_no_repeats(result) and every declaration in result { @has_declaration(declaration) }
  claim every i, child in result, j, parent in result {
    if child.parents.has(parent.kind) { j < i }
  } by {
    parent_is_older(self, child.kind, parent.kind)
  }

  List.filled_by(@kinds.size, id => @declaration_at(id))
}

fn Hierarchy.refuse_if_declared(self, declaration: Declaration) fails Refusal {
  claim fails == @has(declaration.kind)
  claim if fails refusal {
    refusal is :already_declared(_, _) and @justifies(refusal, declaration)
  }

  if @kinds.position(declaration.kind) is some(id) {
    fail :already_declared(@declaration_at(id), declaration)
  }
}

fn Hierarchy.find_parents(self, declaration: Declaration) -> List<Id> fails Refusal {
  claim if succeeds {
    result.size == declaration.parents.size and has_no_repeats(result)
  }

  claim if succeeds {
    every i, id in result { @kinds.position(declaration.parents[i]) == id }
  }

  claim if fails {
    declaration.parents.any(parent => parent == declaration.kind or not @has(parent))
      or not has_no_repeats(declaration.parents)
  }

  claim if fails refusal { @justifies(refusal, declaration) }

  var ids = Set<Id>()
  for done, parent in declaration.parents {
    invariant ids.size == done
    invariant every i in 0..done { @kinds.position(declaration.parents[i]) == ids.key_at(i) }

    if parent == declaration.kind { fail :clash(cycle_of([declaration])) }
    id = @kinds.position(parent) else fail :unknown_parent(declaration, parent)
    if not ids.add(id) { fail :repeated_parent(declaration, parent) }
  }

  ids.into_list()
}

// C3 merges each parent's order, and last of all the list of parents itself.
fn Hierarchy.lists_to_merge(self, parents: [Id]) -> List<List<Id>> {
  proved require every parent in parents { 0 <= parent < @kinds.size }
  claim result == id_lists(@kinds.values(), parents)
  claim if has_no_repeats(parents) { c3.can_be_counted(result) }

  var lists = parents.map(parent => copy @kinds.value_at(parent).order)
  lists.push(parents)
  proof if has_no_repeats(parents) { c3.lists_without_repeats_can_be_counted(lists) }
  lists
}

fn Hierarchy.declaration_at(self, id: Id) -> Declaration {
  proved require 0 <= id < @kinds.size
  claim result.kind == @kinds.key_at(id) and @has_declaration(result)

  Declaration { kind: @kinds.key_at(id), parents: @names(@kinds.value_at(id).parents) }
}

fn Hierarchy.names(self, ids: [Id]) -> List<Text> {
  proved require every id in ids { 0 <= id < @kinds.size }
  claim result == named(@kinds.keys(), ids)

  ids.map(id => copy @kinds.key_at(id))
}

// The claims above are written in terms of these definitions, which are never compiled.

pub spec fn Hierarchy.order_of(self, kind: Str) -> [Text] {
  found = @kinds.get(kind) else return []
  named(@kinds.keys(), found.order)
}

pub spec fn Hierarchy.parents_of(self, kind: Str) -> [Text] {
  found = @kinds.get(kind) else return []
  named(@kinds.keys(), found.parents)
}

pub spec fn Hierarchy.has_declaration(self, declaration: Declaration) -> Bool {
  @has(declaration.kind) and @parents_of(declaration.kind) == declaration.parents
}

// It has all of the other's declarations.
pub spec fn Hierarchy.includes(self, other: Hierarchy) -> Bool {
  every kind: Text {
    if other.has(kind) { @has(kind) and @parents_of(kind) == other.parents_of(kind) }
  }
}

// The refusal is of this declaration, and what it says is true.
pub spec fn Hierarchy.justifies(self, refusal: Refusal, declaration: Declaration) -> Bool {
  match refusal {
    :already_declared(existing, refused) =>
      refused == declaration and existing.kind == refused.kind and @has_declaration(existing)
    :repeated_kind(_, _) => false  // That takes a batch.
    :unknown_parent(refused, parent) => refused == declaration
      and refused.parents.has(parent)
      and parent != refused.kind
      and not @has(parent)
    :repeated_parent(refused, parent) =>
      refused == declaration and is_before(refused.parents, parent, parent)
    :clash(clash) =>
      clash.refused == declaration and (clash.is_cycle_in([declaration]) or @has_conflict(clash))
  }
}

// What C3 merges for a kind with these parents.
pub spec fn Hierarchy.lists_for(self, parents: [Text]) -> [List<Text>] {
  parents.map(parent => @order_of(parent)) + [parents]
}

// The order keeps that of the list of parents, and that of each parent's own ancestors.
pub spec fn Hierarchy.satisfies(self, order: [Text], parents: [Text]) -> Bool {
  keeps(order, parents) and every parent in parents { keeps(order, @order_of(parent)) }
}

pub spec fn Hierarchy.agrees_with(self, other: Hierarchy, kind: Str) -> Bool {
  @has(kind) == other.has(kind)
    and @parents_of(kind) == other.parents_of(kind)
    and @order_of(kind) == other.order_of(kind)
}

// It has the same kinds under the same ids, and perhaps more after them.
spec fn Hierarchy.extends(self, earlier: Hierarchy) -> Bool {
  earlier.kinds.entry_list().is_prefix_of(@kinds.entry_list())
}
