// Lemmas for the claims on Nodes.

part of nodes

// A node that's up to date has only sources that aren't suspect, and whose spans cover its own.
proof fn sources_are_trusted(by_id: Map<Id, Node>) {
  require every _, node in by_id { node.is_suspect or node.is_up_to_date(by_id) }
  claim every _, node in by_id {
    every id: Id {
      if not node.is_suspect and node.has_read(id) {
        by_id.get(id) is some(source) and not source.is_suspect and source.span.covers(node.span)
      }
    }
  }
}

// A change to one node keeps the rest up to date if it makes enough of them suspect.
proof fn others_stay_up_to_date(before: Map<Id, Node>, after: Map<Id, Node>, changed: Id) {
  require every _, node in before { node.is_suspect or node.is_up_to_date(before) }
  require every id, was in before {
    id == changed or (after.get(id) is some(node) and node.has_result_of(was))
  }

  require every id, node in after {
    if id != changed and not node.is_suspect {
      before.get(id) is some(was) and not was.is_suspect and not node.has_read(changed)
    }
  }

  require every source, other in after {
    if source != changed
        and other.is_suspect
        and before.get(source) is some(was)
        and not was.is_suspect {
      every id, node in after {
        id == changed or node.is_suspect or not node.has_read(source)
      }
    }
  }

  claim every id, node in after {
    if id != changed and not node.is_suspect { node.is_up_to_date(after) }
  }
}

// A change to one node keeps the links if it mends the ones that lead to that node.
proof fn stays_linked(before: Map<Id, Node>, after: Map<Id, Node>, changed: Id) {
  require is_linked(before)
  require every id, was in before {
    id == changed or (after.get(id) is some(node) and node.is_same_as(was))
  }

  require every id, node in after {
    before.get(id) is some(was) and every other: Id {
      other == changed or node.readers.has(other) == was.readers.has(other)
    }
  }

  require every id, node in after {
    is_rightly_listed(after.get(changed), id, node.readers.has(changed))
  }

  claim is_linked(after)
}

// Emptying some nodes' readers keeps the links if it makes all of those readers suspect.
proof fn marking_keeps_links(before: Map<Id, Node>, after: Map<Id, Node>, id: Id, marked: [Id]) {
  require before.has(id) and is_linked(before) and only_marked(before, after, id, marked)
  require every source, node in before {
    if source == id or marked.has(source) {
      every reader in node.readers { after[reader].is_suspect }
    }
  }

  claim every _, node in after {
    every source: Id {
      if node.has_read(source) and (source == id or marked.has(source)) { node.is_suspect }
    }
  }

  claim is_linked(after)
}

// An update's later steps may change its own node, which was neither current nor being updated.
pub proof fn follows_through(first: Nodes, middle: Nodes, last: Nodes, time: Moment, id: Id) {
  require first.by_id.get(id) is some(node)
    and not node.is_current(time)
    and not node.is_being_updated()
  require middle.follows(first, time, none) and last.follows(middle, time, id)
  claim last.follows(first, time, none)
}

// The same, from partway through that update.
pub proof fn still_follows(first: Nodes, middle: Nodes, last: Nodes, time: Moment, id: Id) {
  require middle.follows(first, time, none) and last.follows(middle, time, id)
  claim last.follows(first, time, id)
}

// Bringing nodes up to date doesn't disturb a run that holds.
pub proof fn still_holds(run: Trace, before: Nodes, after: Nodes, time: Moment, id: Id) {
  require run.holds_at(time, before) and after.follows(before, time, id)
  claim run.holds_at(time, after)
}
