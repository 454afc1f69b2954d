// Promises that take more than one call to state.

import bytes
import ./expiry { Cell, Graph, Id }

// A cell that's kept as a value comes back as the same cell, of the same graph.
pub proof fn a_kept_cell_is_the_same<T, Kind>(cell: Cell<T, Kind>) {
  claim bytes.try_decode<Cell<T, Kind>>(bytes.encode(cell)) == cell
}

// A program that had woken sooner than it was told to would have found nothing new.
pub fn nothing_is_missed_by_sleeping(
  edit graph: Graph,
  now: Moment,
  sooner: Moment,
) -> ProofOnly<Bool> {
  claim if graph.is_intact() { result }

  wake = graph.refresh(now).wake
  if sooner < now or (wake is some(moment) and sooner >= moment) { return proof_only(true) }

  spec asleep = graph
  update = graph.refresh(sooner)
  prove if graph.is_intact() {
    every id: Id {
      if graph.is_watched(id) {
        asleep.node(id) is some(was)
          and was.is_current(sooner)
          and graph.node(id) is some(node)
          and node.is_same_as(was)
      }
    }
  }

  prove if graph.is_intact() {
    every id: Id { not update.changed.has(id) }
  }

  prove if graph.is_intact() and update.changed.size > 0 {
    update.changed.has(update.changed.key_at(0))
  }

  proof_only(
    update.changed.is_empty() and every id: Id {
      if graph.is_watched(id) { graph.node(id)?.value == asleep.node(id)?.value }
    }
  )
}
