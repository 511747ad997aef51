// Works through a series of jobs on all cores, while this one does the reading and writing.
//
// std/cores could read and write on every core. But while it's running, the system isn't asked to
// start saving what's been written, so all of that is left for the sync at the end.
import parallel

pub trait Job {
  type Output: Owned + Copy

  run(self) -> Self.Output
}

// Makes `count` jobs, runs them, and passes their outputs to `finish` in order. No more than
// `at_once` have been made and not yet finished.
pub fn run<J: Job + Owned + Copy, E>(
  count: Int,
  at_once: Int,
  make: nonblocking fn(Size) -> J fails E,
  finish: nonblocking fn(J.Output) fails E,
) {
  var no_slots = List<List<Frozen<J.Output>>>()
  _ = parallel.run_ahead(
    next: (k, _) => if k < count { Frozen.of(make(k)) } else { none },
    planner: (),
    plan: (take planner, job) => (planner, [Step { job }]),
    edit no_slots,
    parallel.Limits { items: at_once },
    total: (),
    add: (take _, take output) => finish(output),
  )
}

// A step that needs nothing from any other. Steps and their values get copied, so the bulk of each
// is Frozen.
data Step<J: Job + Owned> { job: Frozen<J> }

Step<J> is parallel.Step {
  fn reads(self, _stage: Size, _slot: Size, _earlier: [Frozen<J.Output>?]) -> Size? { none }
  fn writes(self, _slot: Size) -> Bool { false }

  fn run(
    take self,
    _stage: Size,
    take _work: ()?,
    take _inputs: List<Frozen<J.Output>?>,
  ) -> (Frozen<J.Output>, ()?) {
    (Frozen.of(@job.run()), none)
  }
}
