// Mixes that list a kind before its own descendant.

import lineage { Handlers }
import ./samples { hierarchy, names }

const kinds = hierarchy(
  "Node; Quote Node; Link Node; Citation Quote Link; Bookmark Link Quote; Pull Quote; "
    + "Draft; Locked; Sealed Locked; Frozen Locked"
)

fn order(mix: Str) -> Text {
  kinds.mixed_order(mix.words().map(word => copy word)).join(" ")
}

fn saving() -> Handlers<Int> {
  var handlers = Handlers<Int>.new()
  handlers.add_named(kinds, "Locked", :main, "refuse", 0)
  handlers.add_named(kinds, "Draft", :main, "save", 0)
  handlers.add_named(kinds, "Locked", :after, "Locked's", 0)
  handlers.add_named(kinds, "Draft", :after, "Draft's", 0)
  handlers
}

test "sealing a locked draft doesn't make it writable" {
  expect names(saving().mixed_plan(kinds, ["Locked", "Draft"]).main) == "refuse save"
  expect order("Locked Draft Sealed") == "Sealed Locked Draft"
  plan = saving().mixed_plan(kinds, ["Locked", "Draft", "Sealed"])
  expect names(plan.main) == "refuse save" and names(plan.after) == "Draft's Locked's"
}

test "a draft that's listed first still overrides a lock" {
  expect order("Draft Locked Sealed") == "Draft Sealed Locked"
  expect names(saving().mixed_plan(kinds, ["Draft", "Locked", "Sealed"]).main) == "save refuse"
}

test "a kind goes just before the first of its ancestors, as they stand by then" {
  expect order("Link Draft Citation") == "Citation Quote Link Node Draft"
  expect order("Node Draft Link Citation") == "Citation Quote Link Node Draft"
  expect order("Node Locked Quote") == "Quote Node Locked"
  expect order("Locked Draft Frozen Sealed") == "Frozen Sealed Locked Draft"
  expect order("Locked Draft Locked Sealed Draft") == "Sealed Locked Draft"
  expect order("Link Quote Citation") == "Citation Quote Link Node"
}

test "a kind with no ancestor before it stays where it's listed" {
  expect order("Quote Draft Link") == "Quote Draft Link Node"
  expect order("Quote Draft Node") == "Quote Node Draft"
}

test "a refusal is of the list as it was given" {
  expect kinds.mixed_order(["Link", "Citation", "Link", "Bookmark"]) fails :clash(
    ["Link", "Citation", "Link", "Bookmark"],
    _,
  )
  expect kinds.mixed_order(["Locked", "Nobody", "Sealed", "Nothing"]) fails :unknown_kind("Nobody")
}

test "a later kind can still go ahead of one that's waiting for a shared ancestor" {
  expect order("Quote Node Draft Link") == "Quote Link Node Draft"
  expect order("Link Draft Citation Pull") == "Citation Draft Pull Quote Link Node"
  expect order("Sealed Draft Frozen") == "Sealed Draft Frozen Locked"
  expect order("Locked Sealed Draft Frozen") == "Sealed Frozen Locked Draft"
}
