// Jumps a store's pattern forward, in one try or in several. frames.stet works out the futures that
// a jump needs, and grids.stet lays out the parts of blocks for it.

part frames, grids, proofs/jumping, proofs/frames, proofs/grids

import ../limits { OutOfMemory, TooMuchWork }
import ../rule { Rule }
import ./block { Block, Point, Scene, differs_within, joined_at }
import ./store {
  Batch, Goal, Id, Legend, Quadrants, Request, Stacks, Store, Tree, empty, ne, nw, se, sw,
  between_at, empty_batch_is_done, is_stepped, parts_are_named, pattern_is_named, stepped_alike,
}
import ./tile { tile_level }
import ./tree

// A jump that's under way. The rest of it is on the store's stacks, where nothing is discarded. So
// after a try is given up, the next can carry on from the same place, however short memory is.
pub type Job {
  generations: Int,
  // The level of the square that the pattern is in the middle of.
  level: Int,
  is_batched: Bool,
  frames: List<Frame> = [],
  // What the first frame was asked for.
  whole: ProofOnly<Request>,
}

// Returns the store's pattern after some generations. If that's too much work, it leaves the job in
// `paused`, and carries on with it if the next call is for as many generations.
pub fn jump(edit store: Store, edit paused: Job?, generations: Int, max_work: Int) -> Tree {
  require generations > 0
  proved require store.is_sound(), can_resume(paused, store)
  claim store.is_sound(), can_resume(paused, store)
  claim (paused is not none) == (fails TooMuchWork)
  claim if succeeds {
    later = store.legend.joined(result.quadrants)
    store.legend.names_tree(result, later) and later.is_after(store.cells, store.rule, generations)
  }

  // If another jump or an `add` comes between two tries, the futures are all that the second has.
  store.keeps_all = max_work < Int.max_value()
  if paused?.generations != generations { abandon(edit store, edit paused) }
  is_batched = paused?.is_batched else true
  var work_left = max_work
  job = {
    earlier = paused.take() else Job.begin(edit store, generations, is_batched)
    earlier.carried_on(edit store, edit work_left)
  } catch OutOfMemory(error) {
    if not is_batched { fail error }

    // Less is in use at any moment if the blocks are taken one at a time.
    Job.begin(edit store, generations, is_batched: false).carried_on(edit store, edit work_left)
  }

  if not job.frames.is_empty() {
    paused = job
    fail TooMuchWork { max_work }
  }

  proof job_is_done(job, store)
  level = job.level - 1
  tree.trimmed(store, Tree { level, quadrants: store.parts_of(store.held[0], proof_only(level)) })
}

// Lets go of any job that's paused, but remembers the futures that it has worked out.
pub fn abandon(edit store: Store, edit paused: Job?) {
  proved require store.is_sound(), can_resume(paused, store)
  claim store.is_sound(), paused is none

  job = paused.take() else return
  if job.frames.last() is some(frame) and frame.stage.is_work {
    frame.hold_middles(edit store) catch OutOfMemory(_) { return }
    store.salvage(frame.batch, frame.blocks_done())
  }
}

fn Job.begin(edit store: Store, generations: Int, is_batched: Bool) -> Job {
  proved require store.is_sound(), generations > 0
  claim store.is_sound()
  claim if succeeds { result.is_in(store) and result.generations == generations }

  // A pattern spreads by at most one cell in a generation. If it starts in the middle quarter, it
  // stays in the middle half for as many generations as an eighth of the width.
  level = max(store.pattern.level + 2, generations.bit_width() + 3)
  tree.hold_padded(edit store, level)
  batch = store.recall(0, 0, 1, generations, proof_only(level))
  var job = Job { generations, level, is_batched, whole: batch.request }
  take_on(edit store, edit job.frames, batch, level, generations, job.whole)
  job
}

// Goes on until there's no frame left, or there's more work to do and none left for it. Where it
// stops makes no difference to the store, so short tries fit and finish just where a long one does.
fn Job.carried_on(take self, edit store: Store, edit work_left: Int) -> Job {
  proved require store.is_sound(), @is_in(store)
  claim store.is_sound()
  claim if succeeds { result.is_in(store) and result.generations == @generations }

  var job = self
  while job.frames.last() is some(last) and (work_left > 0 or last.is_worked_out()) {
    take_step(edit store, edit job.frames, edit work_left, job.is_batched, job.whole)
  }

  job
}
