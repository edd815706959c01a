// Jumps a store's pattern forward, in one try or in several. frames.stet works out the futures that
// a jump needs, and grids.stet lays out the parts of blocks for it.
//
// A jump that's under way has two halves. Its Job says what's left to do, and the store's stacks
// hold the blocks and the unfinished futures that it's working on. Those have to be in the store,
// which keeps and renumbers them when it discards. So a try that's given up leaves both halves as
// they are, and the next carries on from the same place, however short memory is. Any other work on
// the store has to begin with `abandon`, which lets go of both.

part frames, grids, proofs/jumping, proofs/frames, proofs/grids

import ../limits { OutOfMemory, TooMuchWork }
import ../rule { Rule }
import ./block { Block, Point, Scene, differs_within, joined_at }
import ./levels { level_for_jump }
import ./store {
  Batch, Goal, Id, Legend, Quadrants, Request, Stacks, Store, Tree, empty, ne, nw, se, sw,
  between_at, empty_batch_is_done, is_stepped, parts_are_named, pattern_is_named, stepped_alike,
}
import ./tile { tile_level }
import ./tree

// What's left to do of a jump. It's done when it has no frames.
pub type Job {
  generations: Int,
  // The level of the square that the pattern is in the middle of.
  level: Int,
  // If this isn't set, it takes the blocks one at a time.
  is_batched: Bool,
  frames: List<Frame> = [],
  // What the first frame was asked for.
  whole: ProofOnly<Request>,
}

// Returns the store's pattern after some generations. If that's too much work, it leaves the job in
// `paused`, and carries on with it if the next call is for as many generations. It also sets
// whether the store may discard futures before it reaches its limit, which lasts until the next
// call.
pub fn jump(edit store: Store, edit paused: Job?, generations: Int, max_work: Int) -> Tree {
  require generations > 0
  proved require store.is_sound(), can_resume(paused, store)
  claim store.is_sound(), can_resume(paused, store)
  claim (paused is not none) == (fails TooMuchWork)
  claim if succeeds {
    later = store.legend.joined(result.quadrants)
    store.legend.names_tree(result, later) and later.is_after(store.cells, store.rule, generations)
  }

  // A try may be given up. If another jump or an `add` comes before the next, the futures are all
  // that the next has to go on, so they're kept for as long as the limit allows.
  store.may_discard_early = max_work == Int.max_value()

  if paused?.generations != generations { abandon(edit store, edit paused) }
  job = one_try(edit store, paused.take(), generations, max_work)
  if job.frames.is_empty() { return job.final_pattern(store) }

  paused = job
  fail TooMuchWork { max_work }
}

// Lets go of any job that's paused, and clears the store's stacks of whatever the last call left
// there. The futures that have been worked out are remembered.
pub fn abandon(edit store: Store, edit paused: Job?) {
  proved require store.is_sound(), can_resume(paused, store)
  claim store.is_sound(), store.is_idle(), paused is none

  // The other frames are only waiting, so they have no futures that the store lacks.
  if paused.take() is some(job) and job.frames.last() is some(frame) { frame.salvage(edit store) }
  store.clear_stacks()
}

// Carries on with a paused job, or else begins one, and returns it once it's done or out of work.
fn one_try(edit store: Store, take paused: Job?, generations: Int, max_work: Int) -> Job {
  proved require store.is_sound(), generations > 0
  proved require if paused is some(job) {
    job.is_in(store) and job.generations == generations
  } else {
    store.is_idle()
  }

  claim store.is_sound()
  claim if succeeds { result.is_in(store) and result.generations == generations }

  is_batched = paused?.is_batched else true
  var work_left = max_work
  {
    job = take paused else Job.begin(edit store, generations, is_batched)
    job.carried_on(edit store, edit work_left)
  } catch OutOfMemory(error) {
    if not is_batched { fail error }

    // Less is in use at any moment if the blocks are taken one at a time, so start again that way.
    store.clear_stacks()
    Job.begin(edit store, generations, is_batched: false).carried_on(edit store, edit work_left)
  }
}

fn Job.begin(edit store: Store, generations: Int, is_batched: Bool) -> Job {
  proved require store.is_sound(), store.is_idle(), generations > 0
  claim store.is_sound()
  claim if succeeds { result.is_in(store) and result.generations == generations }

  level = level_for_jump(store.pattern.level, generations)
  tree.hold_padded(edit store, level)
  batch = store.recall(0, 0, 1, generations, proof_only(level))
  var job = Job { generations, level, is_batched, whole: batch.request }
  take_on(edit store, edit job.frames, batch, level, generations, job.whole)
  job
}

// Goes on until there's no frame left, or there's more work to do and none left for it. Where it
// stops makes no difference to the store, so short tries fit and finish just where a long one does.
fn Job.carried_on(take self, edit store: Store, edit work_left: Int) -> Job {
  proved require store.is_sound(), @is_in(store)
  claim store.is_sound()
  claim if succeeds { result.is_in(store) and result.generations == @generations }

  var job = self
  while job.frames.last() is some(last) and (work_left > 0 or last.is_worked_out()) {
    take_step(edit store, edit job.frames, edit work_left, job.is_batched, job.whole)
  }

  job
}

// Returns the pattern that a job has come to. Its future is the first block on the stack.
fn Job.final_pattern(self, store: Store) -> Tree {
  proved require store.is_sound(), @is_in(store), @frames.size == 0
  claim {
    later = store.legend.joined(result.quadrants)
    store.legend.names_tree(result, later) and later.is_after(store.cells, store.rule, @generations)
  }

  proof job_is_done(self, store)
  level = @level - 1
  tree.trimmed(store, Tree { level, quadrants: store.parts_of(store.held[0], proof_only(level)) })
}
