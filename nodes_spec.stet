// The terms that the claims in nodes.stet use. None of this runs.

part of nodes

// What's true of the nodes at one point.

pub spec fn Node.has_read(self, source: Id) -> Bool {
  @last_run is some(run) and run.reads.has(source)
}

pub spec fn Node.is_being_updated(self) -> Bool { @is_suspect and @formula is none }

pub spec fn Nodes.has_current(self, id: Id, version: Version, time: Moment) -> Bool {
  @by_id.get(id) is some(node) and node.is_current(time) and node.version == version
}

// Whether a run's readings of the clock hold at `time`, and the nodes that it read are current and
// haven't changed.
pub spec fn Trace.holds_at(self, time: Moment, nodes: Nodes) -> Bool {
  @span.has(time) and every id, version in @reads { nodes.has_current(id, version, time) }
}

// Whether none of the nodes that this one read is suspect or has changed since, and its span is
// within theirs and its own readings'. It mustn't end sooner than all of those do, either.
pub spec fn Node.is_up_to_date(self, by_id: Map<Id, Node>) -> Bool {
  opaque
  run = @last_run else return @span == always
  run.span.covers(@span)
    and (every id, version in run.reads {
      by_id.get(id) is some(source)
        and not source.is_suspect
        and source.version == version
        and source.span.covers(@span)
    })
    and (@span.last == run.span.last
      or any id, _ in run.reads { by_id.get(id)?.span.last == @span.last })
}

// Whether a node is rightly in or out of a source's `readers`. It's in if it read the source and
// isn't suspect, and out if it didn't or its formula is lent out.
spec fn is_rightly_listed(node: Node?, source: Id, is_listed: Bool) -> Bool {
  if is_listed {
    node is some(reader) and reader.has_read(source) and reader.formula is not none
  } else {
    not (node is some(reader) and reader.has_read(source) and not reader.is_suspect)
  }
}

spec fn is_linked(by_id: Map<Id, Node>) -> Bool {
  every id, node in by_id {
    every reader: Id {
      is_rightly_listed(by_id.get(reader), id, node.readers.has(reader))
    }
  }
}

// How the nodes after a call compare with those before it.

// Whether two nodes differ in no more than their readers and whether they're suspect.
pub spec fn Node.has_result_of(self, other: Node) -> Bool {
  @value == other.value
    and @version == other.version
    and @span == other.span
    and identical(@last_run, other.last_run)
    and (@formula is none) == (other.formula is none)
}

// Whether they differ in no more than their readers.
pub spec fn Node.is_same_as(self, other: Node) -> Bool {
  @has_result_of(other) and @is_suspect == other.is_suspect
}

// Whether the nodes other than `changed` are the ones that there were, and are as they were except
// that the `suspects` are now suspect.
pub spec fn Nodes.has_others_of(self, before: Nodes, changed: Id, suspects: [Id]) -> Bool {
  (every id: Id { id == changed or @by_id.has(id) == before.by_id.has(id) })
    and (every id, node in @by_id {
      id == changed
        or (before.by_id.get(id) is some(was)
          and node.has_result_of(was)
          and node.is_suspect == (was.is_suspect or suspects.has(id)))
    })
}

// Whether these could be the earlier nodes after some were brought up to date at `time`. It leaves
// alone any that were current, and any whose update was under way, unless it's the caller's `own`.
pub spec fn Nodes.follows(self, before: Nodes, time: Moment, own: Id?) -> Bool {
  (every id: Id { @by_id.has(id) == before.by_id.has(id) })
    and (every id, was in before.by_id {
      @by_id.get(id) is some(node)
        and (node.version > was.version
          or (node.version == was.version and node.value == was.value))
        and if was.is_current(time) or (was.is_being_updated() and id != own) {
          node.is_same_as(was)
        } else {
          true
        }
    })
}

// Whether the nodes are the same, apart from which of them list `reader`.
spec fn only_links_differ(before: Map<Id, Node>, after: Map<Id, Node>, reader: Id) -> Bool {
  (every id: Id { after.has(id) == before.has(id) })
    and (every id, node in after {
      before.get(id) is some(was) and node.is_same_as(was) and every other: Id {
        other == reader or node.readers.has(other) == was.readers.has(other)
      }
    })
}

// Whether the nodes are the same, except that those in `marked` have become suspect, and that they
// and `origin` have no readers left.
spec fn only_marked(before: Map<Id, Node>, after: Map<Id, Node>, origin: Id, marked: [Id]) -> Bool {
  (every id: Id { after.has(id) == before.has(id) })
    and (every id: Id {
      if marked.has(id) { before.has(id) }
    })
    and (every id, node in after {
      before.get(id) is some(was)
        and node.has_result_of(was)
        and (every reader: Id {
          node.readers.has(reader)
            == (was.readers.has(reader) and id != origin and not marked.has(id))
        })
        and node.is_suspect == (was.is_suspect or marked.has(id))
    })
}
