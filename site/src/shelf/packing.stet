// Packing, checking and comparing a carving would each hold up a few frames, so a worker does them.
import worker
import ../workshop/site { Site }
import ./carving { Carving }
import ./names { Name }
import ./store { Mishap }
import ./work { Body, Work, holds_the_like_of }

pub fn pack(carving: Frozen<Carving>, name: Name) -> Work {
  now = Clock.now()
  await in_a_worker(() => Work.of(carving.value, name, now))
}

pub fn unpack(work: Work) -> Site {
  await in_a_worker(() => work.site()) else fail Mishap.damaged
}

pub fn is_unchanged_since(earlier: Body, carving: Frozen<Carving>) -> Bool {
  await in_a_worker(() => holds_the_like_of(earlier, carving.value))
}

// If the worker's script can't be loaded, the page does the job itself.
fn in_a_worker<R: Owned + Copy>(job: pure fn() -> R uses nothing) -> R {
  await worker.run(job) else job()
}
