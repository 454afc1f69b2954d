// Brings a value up to date, which is the heart of the package. `update` leaves a current value
// alone. For any other, `would_repeat` checks whether its last run would get the same answers now,
// and only if it wouldn't does `compute` run it again. Both update the values that it reads in the
// same way, which is how the values in a chain come to nest.
//
// This is a part of reader.stet because it works on the Reader's private fields.

part of reader

// Returns a cell's current value, without making the running computation depend on it.
pub fn get_unrecorded<T: Bytes<Anywhere> + Owned, Kind>(
  edit reader: Reader,
  cell: Cell<T, Kind>,
) -> T {
  claim cell.origin == old reader.origin
  claim if reader.is_intact {
    reader.has_only_updated(old reader, none) and reader.has_current(cell.id)
  }

  claim identical(some(result), bytes.try_decode<T>(reader.nodes.at(cell.id).value))

  update(edit reader, own_id(reader, cell))

  // Strangers were refused above, but a twin's cell may have the id of a value of another type.
  bytes.try_decode<T>(reader.nodes.at(cell.id).value)
    else panic("the value doesn't read back as it was stored, or the cell is from another graph")
}

// Makes a node current, and runs its computation only if something that it depended on has changed.
// allow(may-not-terminate): Each level holds a different node's formula, and a cycle panics.
pub fn update(edit reader: Reader, id: Id) {
  claim if reader.is_intact {
    reader.has_only_updated(old reader, none) and reader.has_current(id)
  }

  claim if (old reader).nodes.at(id).is_current(old reader.time) { identical(reader, old reader) }

  if reader.nodes.at(id).is_current(reader.time) { return }

  formula = reader.nodes.begin_update(id)

  // After each step, the nodes still follow from those that this call was given.
  spec begun = reader.nodes
  is_unchanged = would_repeat(edit reader, id)
  spec checked = reader.nodes
  proof if reader.is_intact {
    follows_through(old reader.nodes, begun, checked, reader.time, id)
  }

  if not is_unchanged { compute(edit reader, id, formula) }
  spec computed = reader.nodes

  // A run changes only this node, and those that it brings up to date.
  proof if reader.is_intact {
    follows_through(old reader.nodes, checked, computed, reader.time, id)
  }

  reader.nodes.finish_update(id, formula)
  proof if reader.is_intact {
    follows_through(old reader.nodes, computed, reader.nodes, reader.time, id)
  }
}

// Whether a node's last run would get all the same answers now. The order matters: after the first
// difference, the later reads may be in a branch that's no longer taken, and mustn't be computed.
fn would_repeat(edit reader: Reader, id: Id) -> Bool {
  proved require reader.nodes.by_id.get(id) is some(node) and node.is_being_updated()
  claim if reader.is_intact { reader.has_only_updated(old reader, none) }
  claim if reader.is_intact {
    if result { reader.is_ready_to_finish(id) } else { reader.is_outdated(id) }
  }

  // If the clock may have turned to another branch, nothing in the old one is computed.
  claim if (old reader).nodes.at(id).last_run is some(run) and not run.span.has(old reader.time) {
    not result and identical(reader, old reader)
  }

  spec reads = (reader.nodes.by_id[id].last_run else Trace {}).reads
  run = reader.nodes.at(id).last_run else return false
  if not run.span.has(reader.time) { return false }
  for position in 0..run.reads.size {
    invariant if reader.is_intact { reader.has_only_updated(old reader, none) }
    invariant if reader.is_intact {
      every i in 0..position {
        reader.nodes.has_current(reads.key_at(i), reads.value_at(i), reader.time)
      }
    }

    (source, version) = reader.nodes.at(id).read_at(position)
    if not reader.nodes.has(source) { return false }
    update(edit reader, source)
    if reader.nodes.at(source).version != version { return false }
  }

  true
}

// Runs a node's computation, and keeps its value and what it depended on.
fn compute(edit reader: Reader, id: Id, formula: Formula) {
  proved require if reader.is_intact {
    reader.is_outdated(id) and reader.nodes.by_id.get(id) is some(node) and node.is_being_updated()
  }

  claim if reader.is_intact {
    reader.has_only_updated(old reader, id) and reader.is_ready_to_finish(id)
  }

  outer = replace(edit reader.run, Trace {})
  spec before = reader
  value = formula(edit reader)
  reader.is_intact = proof_only(reader.follows(before))
  spec run = reader.run
  spec outcome = value
  spec ran = reader.nodes
  prove if reader.is_intact { run.holds_at(reader.time, ran) }
  reader.nodes.record_run(id, value, replace(edit reader.run, outer))
  proof if reader.is_intact {
    still_follows(before.nodes, ran, reader.nodes, reader.time, id)
    still_holds(run, ran, reader.nodes, reader.time, id)
  }

  // No claim can name what the formula did, so this says that all of it is kept.
  prove reader.nodes.at(id).value == outcome and identical(reader.nodes.at(id).last_run, some(run))
}

// The terms that the claims use.

// Whether a Reader has done nothing since `before` but bring nodes up to date.
pub spec fn Reader.has_only_updated(self, before: Reader, own: Id?) -> Bool {
  before.is_intact
    and @origin == before.origin
    and @time == before.time
    and identical(@run, before.run)
    and @nodes.follows(before.nodes, @time, own)
}

pub spec fn Reader.has_current(self, id: Id) -> Bool {
  @nodes.by_id.get(id) is some(node) and node.is_current(@time)
}

// Whether a node has never run, or its last run had an answer that has expired or changed.
spec fn Reader.is_outdated(self, id: Id) -> Bool {
  run = @nodes.by_id.get(id)?.last_run else return true
  not run.span.has(@time)
    or any source, version in run.reads { @nodes.by_id.get(source)?.version != version }
}

// Whether a node's update can be finished: its formula is still lent out, and its last run holds.
spec fn Reader.is_ready_to_finish(self, id: Id) -> Bool {
  @nodes.by_id.get(id) is some(node)
    and node.is_being_updated()
    and node.last_run is some(run)
    and run.holds_at(@time, @nodes)
}
