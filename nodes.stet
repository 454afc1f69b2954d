// Stores the values of a graph, and tracks which of them can still be trusted.
//
// A node is *suspect* if its value mustn't be used, whatever the time, until an update of it has
// finished. It's so from when it's made, if it's derived, and from when its own update begins. It
// also becomes so when a node that it read is edited, is removed or becomes suspect. Its value may
// still be right, and then the update clears it without running it.
//
// A node is *current* if it isn't suspect and its span has the time. So moving the clock marks
// nothing: a node that has expired is current again if the clock returns before it's made suspect.

part nodes_spec, proofs/nodes

import ./cells { Id }
import ./reader { Reader }
import ./span { Span, always }

// Counts the times that a node's value has changed.
pub type Version = Int

// What one run of a computation depended on.
pub data Trace {
  reads: Map<Id, Version> = Map(),  // In the order of their first reads.
  span: Span = always,              // Where its own readings of the clock hold.
}

pub type Formula = fn(edit Reader) -> List<u8>

pub type Node {
  // Values are kept encoded, which lets one graph hold many types. It also tells apart values that
  // `==` doesn't but a computation can, such as Maps in different orders.
  pub readonly value: List<u8> = [],
  pub readonly version: Version = 0,

  // Where all the readings of the clock behind the value hold, however indirect they are.
  pub readonly span: Span = always,

  pub readonly last_run: Trace? = none,
  pub readonly is_suspect: Bool = false,

  // The nodes to make suspect when this one changes. That empties it, and each adds itself again
  // when it's next updated. So one that nobody reads is visited once, and not at every change.
  readers: Set<Id> = Set(),

  // An input has none, and nor does a derived value while it's being updated.
  formula: Formula? = none,
}

// It's unique so that nothing which holds it, such as a Reader, can be copied.
pub unique type Nodes { pub readonly by_id: Map<Id, Node>, next_id: Int }
  // A node that isn't suspect can be trusted throughout its span, and an edit can reach it.
  claim every _, node in @by_id { node.is_suspect or node.is_up_to_date(@by_id) }
  claim is_linked(@by_id)

  // A new node can't be mistaken for a removed one.
  claim every id, _ in @by_id { Int(id) < @next_id }
  claim every _, node in @by_id {
    every source: Id {
      if node.has_read(source) { Int(source) < @next_id }
    }
  }

  // A version counts exactly the changes to its value.
  claim every pub method {
    every id, node in @by_id {
      if (old @by_id).get(id) is some(was) {
        node.version == was.version + Int(node.value != was.value)
      }
    }
  }

pub fn Node.is_current(self, time: Moment) -> Bool { not @is_suspect and @span.has(time) }

// A derived value is suspect until it has run.
pub fn Node.is_input(self) -> Bool { @last_run is none and not @is_suspect }

// Returns one of the reads that a node's last run made.
pub fn Node.read_at(self, position: Int) -> (Id, Version) {
  run = @last_run else panic("the node has never run")
  (run.reads.key_at(position), run.reads.value_at(position))
}

// Returns the nodes that the last run read.
fn Node.sources(self) -> List<Id> {
  claim every id: Id { result.has(id) == @has_read(id) }

  if @last_run is some(run) { run.reads.keys() } else { [] }
}

pub fn Nodes.new() -> Nodes { Nodes { by_id: Map(), next_id: 0 } }

pub fn Nodes.has(self, id: Id) -> Bool { @by_id.has(id) }

pub fn Nodes.at(self, id: Id) -> read Node {
  @by_id.get(id) else {
    if Int(id) < @next_id { panic("the cell was removed") }

    // This graph never gave out the id, so the cell is a twin's (see `Origin`).
    panic("the cell is from another graph")
  }
}

pub fn Nodes.add_input(edit self, take value: List<u8>) -> Id {
  claim not (old @by_id).has(result) and @has_others_of(old self, result, [])
  claim @by_id.get(result)?.value == value

  @add(Node { value })
}

pub fn Nodes.add_derived(edit self, take formula: Formula) -> Id {
  claim not (old @by_id).has(result) and @has_others_of(old self, result, [])

  @add(Node { is_suspect: true, formula })
}

fn Nodes.add(edit self, take node: Node) -> Id {
  proved require node.last_run is none and node.readers.is_empty() and node.span == always

  id = Id(@next_id)
  @next_id += 1
  @by_id[id] = node
  proof others_stay_up_to_date(old @by_id, @by_id, id)
  id
}

// Removes a node if it's there, and returns the nodes that have become suspect.
pub fn Nodes.remove(edit self, id: Id) -> List<Id> {
  claim not @by_id.has(id) and @has_others_of(old self, id, result)

  if not @has(id) { return [] }
  proof sources_are_trusted(@by_id)
  suspects = suspect_readers(edit @by_id, id)
  spec marked = @by_id
  unlink(edit @by_id, id)
  _ = @by_id.swap_remove(id)
  proof stays_linked(marked, @by_id, id)
  proof others_stay_up_to_date(old @by_id, @by_id, id)
  suspects
}

// Edits an input. If it changes, this returns it and the nodes that have become suspect.
pub fn Nodes.set(edit self, id: Id, take value: List<u8>) -> List<Id> {
  claim (old @by_id).get(id) is some(was) and was.is_input()
  claim @by_id.get(id)?.value == value and @has_others_of(old self, id, result)
  claim result.has(id) or identical(self, old self)

  // The type of `Graph.set` only takes an input, but a twin's may have a derived value's id here.
  node = @at(id)
  if not node.is_input() { panic("a derived value can't be set") }
  if node.value == value { return [] }
  proof sources_are_trusted(@by_id)
  @by_id[id].store(value)
  var affected = suspect_readers(edit @by_id, id)
  proof others_stay_up_to_date(old @by_id, @by_id, id)
  affected.push(id)
  affected
}

// Lends out a node's formula until `finish_update`.
pub fn Nodes.begin_update(edit self, id: Id) -> Formula {
  claim (old @by_id).get(id) is some(was) and not was.is_being_updated()
  claim @by_id.get(id) is some(node) and node.is_being_updated()
  claim every time: Moment {
    (old @by_id)[id].is_current(time) or @follows(old self, time, none)
  }

  proof sources_are_trusted(@by_id)

  // The node's readers have expired too, but the clock could return to their spans. By then this
  // node may read other inputs, and an edit to its old ones would no longer reach them.
  if not replace(edit @by_id[id].is_suspect, true) { _ = suspect_readers(edit @by_id, id) }
  formula = take_formula(edit @by_id, id)
  proof others_stay_up_to_date(old @by_id, @by_id, id)
  formula
}

// Keeps the outcome of a new run of a formula that's been lent out.
pub fn Nodes.record_run(edit self, id: Id, take value: List<u8>, take run: Trace) {
  claim every time: Moment { @follows(old self, time, id) }
  claim @by_id.get(id) is some(node) and node.value == value and identical(node.last_run, some(run))
  claim @by_id[id].is_being_updated() == (old @by_id)[id].is_being_updated()

  if run.reads.any((source, _) => Int(source) >= @next_id) { panic("a run read an unknown cell") }
  proof sources_are_trusted(@by_id)
  edit node = @by_id[id]
  if not node.is_suspect or node.formula is not none {
    panic("a run is recorded outside an update")
  }

  node.store(value)
  node.last_run = run
  proof stays_linked(old @by_id, @by_id, id)
  proof others_stay_up_to_date(old @by_id, @by_id, id)
}

// Takes the formula back, once everything that its last run read is current.
pub fn Nodes.finish_update(edit self, id: Id, take formula: Formula) {
  claim every time: Moment { @follows(old self, time, id) }
  claim @by_id.get(id) is some(node)
    and not node.is_suspect
    and node.value == (old @by_id)[id].value
  claim every time: Moment {
    if (old @by_id)[id].last_run is some(run) and run.holds_at(time, old self) {
      @by_id[id].span.has(time)
    }
  }

  proof sources_are_trusted(@by_id)
  own = @at(id)
  if not own.is_suspect { panic("an update is finished twice") }
  run = own.last_run else panic("an update runs a formula that has never run")
  var span = run.span
  for source, version in run.reads {
    invariant run.span.covers(span)
    invariant every done, seen in run.reads {
      _rest.has(done)
        or (@by_id.get(done) is some(other)
          and not other.is_suspect
          and other.version == seen
          and other.span.covers(span))
    }

    invariant span.last == run.span.last
      or any done, _ in run.reads { @by_id.get(done)?.span.last == span.last }

    other = @at(source)
    if other.is_suspect or other.version != version {
      panic("a value changed while it was being read")
    }

    span = span.intersection(other.span)
  }

  link(edit @by_id, id)
  edit node = @by_id[id]
  node.span = span
  node.is_suspect = false
  node.formula = formula
  proof stays_linked(old @by_id, @by_id, id)
  proof others_stay_up_to_date(old @by_id, @by_id, id)
}

// Takes a suspect node's formula, and its place among the readers of its sources.
fn take_formula(edit by_id: Map<Id, Node>, id: Id) -> Formula {
  proved require is_linked(by_id) and by_id.get(id) is some(node) and node.is_suspect
  claim is_linked(by_id)
  claim every other: Id { by_id.has(other) == (old by_id).has(other) }
  claim every other, was in old by_id {
    other == id or (by_id.get(other) is some(node) and node.is_same_as(was))
  }

  claim (old by_id)[id].formula is not none
  claim by_id.get(id) is some(node) and node.is_same_as(Node { ..(old by_id)[id], formula: none })

  unlink(edit by_id, id)
  formula = by_id[id].formula.take() else panic("a derived value depends on itself")
  proof stays_linked(old by_id, by_id, id)
  formula
}

// Adds a node to the readers of its sources.
fn link(edit by_id: Map<Id, Node>, reader: Id) {
  claim only_links_differ(old by_id, by_id, reader)
  claim every id, node in by_id {
    node.readers.has(reader)
      == ((old by_id)[id].readers.has(reader) or (old by_id)[reader].has_read(id))
  }

  sources = by_id[reader].sources()
  for done, source in sources {
    invariant only_links_differ(old by_id, by_id, reader)
    invariant every id, node in by_id {
      node.readers.has(reader) == ((old by_id)[id].readers.has(reader) or sources[..done].has(id))
    }

    by_id[source].readers.add(reader)
  }
}

// Takes a node from the readers of its sources, some of which may have been removed.
fn unlink(edit by_id: Map<Id, Node>, reader: Id) {
  claim only_links_differ(old by_id, by_id, reader)
  claim every id, node in by_id {
    node.readers.has(reader)
      == ((old by_id)[id].readers.has(reader) and not (old by_id)[reader].has_read(id))
  }

  sources = by_id[reader].sources()
  for done, source in sources {
    invariant only_links_differ(old by_id, by_id, reader)
    invariant every id, node in by_id {
      node.readers.has(reader)
        == ((old by_id)[id].readers.has(reader) and not sources[..done].has(id))
    }

    if edit by_id.get(source) is some(node) { _ = node.readers.swap_remove(reader) }
  }
}

// Makes all that depends on a node suspect, and returns those that weren't already.
fn suspect_readers(edit by_id: Map<Id, Node>, id: Id) -> List<Id> {
  proved require by_id.has(id)
  proved require is_linked(by_id)
  proved require every _, node in by_id {
    every source, other in by_id {
      if not node.is_suspect and node.has_read(source) { other.span.covers(node.span) }
    }
  }

  claim only_marked(old by_id, by_id, id, result)
  claim every _, node in by_id {
    every source: Id {
      if node.has_read(source) and (source == id or result.has(source)) { node.is_suspect }
    }
  }

  claim is_linked(by_id)

  claim every other, node in by_id {
    if result.has(other) { by_id[id].span.covers(node.span) }
  }

  spec before = by_id
  var marked = List<Id>(), waiting = by_id[id].readers.keys()
  by_id[id].readers = Set()
  while waiting.pop() is some(next) {
    invariant only_marked(before, by_id, id, marked)
    invariant every source, node in before {
      if source == id or marked.has(source) {
        every reader in node.readers { by_id[reader].is_suspect or waiting.has(reader) }
      }
    }

    invariant every other, node in before {
      if marked.has(other) or waiting.has(other) {
        (node.is_suspect and not marked.has(other)) or before[id].span.covers(node.span)
      }
    }

    edit node = by_id[next]
    if replace(edit node.is_suspect, true) { continue }
    marked.push(next)
    spec queued = waiting
    for reader in node.readers {
      invariant every other: Id {
        waiting.has(other)
          == (queued.has(other) or (node.readers.has(other) and not _rest.has(other)))
      }

      waiting.push(reader)
    }

    node.readers = Set()
  }

  proof marking_keeps_links(before, by_id, id, marked)
  marked
}

fn Node.store(edit self, take value: List<u8>) {
  if value == @value { return }
  @value = value
  @version += 1
}
