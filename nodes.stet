// Stores the values of a graph, and tracks which of them can still be trusted.
//
// A node is current if it isn't suspect and its span has the time. These hold between calls:
// - If a node isn't suspect, none of the nodes that it read is suspect, has changed since, or has
//   a span that doesn't cover its own.
// - A node's `readers` are exactly the nodes whose last run read it.

import ./cells { Id }
import ./reader { Reader }
import ./span { Span, always }

// Counts the times that a node's value has changed.
pub type Version = Int

// What one run of a computation depended on.
pub data Trace {
  reads: Map<Id, Version> = Map(),  // In the order of their first reads.
  span: Span = always,              // Where its own readings of the clock hold.
}

pub type Formula = fn(edit Reader) -> List<u8>

pub type Node {
  // Values are kept encoded, which lets one graph hold many types. It also tells apart values that
  // `==` doesn't but a computation can, such as Maps in different orders.
  pub readonly value: List<u8> = [],
  pub readonly version: Version = 0,

  // Where all the readings of the clock behind the value hold, however indirect they are.
  pub readonly span: Span = always,

  pub readonly last_run: Trace? = none,
  is_suspect: Bool = false,
  readers: Set<Id> = Set(),

  // An input has none, and nor does a derived value while it's being updated.
  formula: Formula? = none,
}

pub type Nodes { by_id: Map<Id, Node>, next_id: Int }

// A derived value is suspect until it has run.
pub fn Node.is_input(self) -> Bool { @last_run is none and not @is_suspect }

// Returns one of the reads that a node's last run made.
pub fn Node.read_at(self, position: Int) -> (Id, Version) {
  run = @last_run else panic("the node has never run")
  (run.reads.key_at(position), run.reads.value_at(position))
}

pub fn Nodes.new() -> Nodes { Nodes { by_id: Map(), next_id: 0 } }

pub fn Nodes.has(self, id: Id) -> Bool { @by_id.has(id) }

pub fn Nodes.at(self, id: Id) -> read Node {
  @by_id.get(id) else panic("the cell was removed, or is from another graph")
}

pub fn Nodes.add_input(edit self, take value: List<u8>) -> Id { @add(Node { value }) }

pub fn Nodes.add_derived(edit self, take formula: Formula) -> Id {
  @add(Node { is_suspect: true, formula })
}

fn Nodes.add(edit self, take node: Node) -> Id {
  id = Id(@next_id)
  @next_id += 1
  @by_id[id] = node
  id
}

// Removes a node if it's there, and returns the nodes that have become suspect.
pub fn Nodes.remove(edit self, id: Id) -> List<Id> {
  if not @has(id) { return [] }
  suspects = suspect_readers(edit @by_id, id)
  if @by_id.swap_remove(id)?.last_run is some(run) {
    for source, _ in run.reads { forget_reader(edit @by_id, source, id) }
  }

  suspects
}

pub fn Nodes.is_current(self, id: Id, time: Moment) -> Bool {
  node = @at(id)
  not node.is_suspect and node.span.has(time)
}

// Edits an input, and returns the nodes that have become suspect.
pub fn Nodes.set(edit self, id: Id, take value: List<u8>) -> List<Id> {
  node = @at(id)
  if not node.is_input() { panic("a derived value can't be set") }
  if node.value == value { return [] }
  @by_id[id].store(value)
  suspect_readers(edit @by_id, id)
}

// Lends out a node's formula until `finish_update`.
pub fn Nodes.begin_update(edit self, id: Id) -> Formula {
  edit node = @by_id[id]
  formula = node.formula.take() else panic("a derived value depends on itself")

  // The node's readers have expired too, but the clock could return to their spans. By then this
  // node may read other inputs, and an edit to its old ones would no longer reach them.
  if not replace(edit node.is_suspect, true) { _ = suspect_readers(edit @by_id, id) }
  formula
}

// Keeps the outcome of a new run of a formula that's been lent out.
pub fn Nodes.record_run(edit self, id: Id, take value: List<u8>, take run: Trace) {
  if @by_id[id].last_run.take() is some(earlier) {
    for source, _ in earlier.reads {
      if not run.reads.has(source) { forget_reader(edit @by_id, source, id) }
    }
  }

  for source, _ in run.reads { @by_id[source].readers.add(id) }
  edit node = @by_id[id]
  node.store(value)
  node.last_run = run
}

// Takes the formula back, once everything that its last run read is current.
pub fn Nodes.finish_update(edit self, id: Id, take formula: Formula) {
  run = @at(id).last_run else panic("an update runs a formula that has never run")
  var span = run.span
  for source, _ in run.reads { span = span.intersection(@at(source).span) }

  edit node = @by_id[id]
  node.span = span
  node.is_suspect = false
  node.formula = formula
}

// The source may have been removed since it was read.
fn forget_reader(edit by_id: Map<Id, Node>, source: Id, reader: Id) {
  if edit by_id.get(source) is some(node) { _ = node.readers.swap_remove(reader) }
}

// Makes all that depends on a node suspect, and returns those that weren't already.
fn suspect_readers(edit by_id: Map<Id, Node>, id: Id) -> List<Id> {
  var marked = List<Id>(), waiting = by_id[id].readers.keys()
  while waiting.pop() is some(next) {
    edit node = by_id[next]
    if replace(edit node.is_suspect, true) { continue }
    marked.push(next)
    for reader in node.readers { waiting.push(reader) }
  }

  marked
}

fn Node.store(edit self, take value: List<u8>) {
  if value == @value { return }
  @value = value
  @version += 1
}
