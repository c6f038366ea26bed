// Finds an unstamped fragment's event, by its counter alone.

part of builder

// An event counts even if the board has already reported for it, since this fragment could be a
// repeat of that one.
fn find_only_match(drafts: [Draft], board: Wiring, counter: u32) -> Size fails Rejection {
  claim if succeeds {
    result < drafts.size
      and every at, draft in drafts { could_mean(board, counter, draft.event) == (at == result) }
  }

  claim every only in 0..drafts.size {
    if (every at, draft in drafts { could_mean(board, counter, draft.event) == (at == only) }) {
      succeeds
    }
  }

  claim if fails reason {
    match reason {
      :no_open_event => every draft in drafts { not could_mean(board, counter, draft.event) }
      :ambiguous(first, second) => any later in 0..drafts.size {
        any earlier in 0..later {
          drafts[earlier].event == first
            and drafts[later].event == second
            and every at in 0..=later {
              could_mean(board, counter, drafts[at].event) == (at == earlier or at == later)
            }
        }
      }
      else => false
    }
  }

  var found: Size? = none
  for at, draft in drafts {
    invariant if found is some(earlier) { earlier < at }
    invariant every done in 0..at {
      could_mean(board, counter, drafts[done].event) == (found == done)
    }

    if board.counter_for(draft.event) != counter { continue }
    if found is some(earlier) { fail :ambiguous(drafts[earlier].event, draft.event) }
    found = at
  }

  found else fail :no_open_event
}
