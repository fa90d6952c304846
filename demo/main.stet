// Renders the parts of a document, where each part's kind decides which handlers take part.

import lineage { Declaration, Handlers, Hierarchy, Plan, Step }

// The package only orders handlers. What they are, and how they're run, is up to its user.
type Handler =
  | surround(Text)  // Puts this text on both sides of what it wraps.
  | mark(Text)  // Writes some fixed text.
  | content  // Writes the part's text.
  | capitals  // Writes the part's text in capitals.
  | link_if_url  // Writes a link, or falls back on the next main handler if the text isn't a URL.

fn document_kinds() -> Hierarchy {
  Hierarchy.of([
    Declaration { kind: "Node" },
    Declaration { kind: "Quote", parents: ["Node"] },
    Declaration { kind: "Link", parents: ["Node"] },
    Declaration { kind: "Citation", parents: ["Quote", "Link"] },
  ])
}

fn renderers(kinds: Hierarchy) -> Handlers<Handler> {
  var handlers = Handlers<Handler>.new()
  handlers.add_named(kinds, "Node", :wrapper, "core", :surround("_"))
  handlers.add(kinds, "Node", :before, :mark("("))
  handlers.add_named(kinds, "Node", :main, "core", :content)
  handlers.add(kinds, "Node", :after, :mark(")"))
  handlers.add(kinds, "Quote", :before, :mark("“"))
  handlers.add(kinds, "Quote", :after, :mark("”"))
  handlers.add(kinds, "Link", :main, :link_if_url)
  handlers.add(kinds, "Citation", :wrapper, :surround("**"))
  handlers
}

// It loads after the core, but overrides its main handler and gets outside its wrapper.
fn load_shout_plugin(edit handlers: Handlers<Handler>, kinds: Hierarchy) {
  handlers.add_named(kinds, "Node", :main, "shout", :capitals, ahead_of: ["core"])
  handlers.add_named(kinds, "Node", :wrapper, "shout", :surround("!"), ahead_of: ["core"])
}

// Runs the plan from the wrapper at `depth` inward.
fn render(plan: Plan<Handler>, text: Str, depth: Size = 0) -> Text {
  if plan.wrappers.get(depth) is some(wrapper) {
    // allow(may-not-terminate): Each level uses up one of the plan's wrappers.
    return call(wrapper.handler, text, () => render(plan, text, depth + 1))
  }

  var output = ""
  for step in plan.before { output += call(step.handler, text, () => "") }
  output += fall_through(plan.main, text)
  for step in plan.after { output += call(step.handler, text, () => "") }
  output
}

fn fall_through(chain: [Step<Handler>], text: Str) -> Text {
  step = chain.first() else return ""

  // allow(may-not-terminate): Each level uses up one handler of the chain.
  call(step.handler, text, () => fall_through(chain[1..], text))
}

// `next` runs what a wrapper wraps, or the rest of the chain of main handlers.
fn call(handler: Handler, text: Str, next: fn() -> Text) -> Text {
  match handler {
    :surround(edge) => "{edge}{next()}{edge}"
    :mark(mark) => mark
    :content => text
    :capitals => text.upper_ascii()
    :link_if_url => if text.starts_with("https://") { "[source]({text})" } else { next() }
  }
}

fn main() {
  var kinds = document_kinds()
  Console.print(kinds.order("Citation").join(" > "))

  var handlers = renderers(kinds)
  plan = handlers.plan(kinds, "Citation")
  Console.print(render(plan, "Less is more"))
  Console.print(render(plan, "https://example.com"))

  load_shout_plugin(edit handlers, kinds)
  Console.print("With shout: {render(handlers.plan(kinds, "Citation"), "Less is more")}")
  handlers.remove_all("shout")
  Console.print("Without it: {render(handlers.plan(kinds, "Citation"), "Less is more")}")

  // One plugin puts Link before Quote, so another can't combine its kind with Citation.
  kinds.declare("Bookmark", ["Link", "Quote"])
  kinds.declare("Footnote", ["Citation", "Bookmark"]) catch refusal { Console.print("{refusal}") }
}
