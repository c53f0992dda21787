// Sends random histories to the commands and to a slow model, and compares every answer. The model,
// the steps and the comparisons are in histories/.
import system { FakeDisk, FakeEnv, FakeLog }
import server/saved_state_disk
import ./histories/comparisons { compare_everything }
import ./histories/model { Model }
import ./histories/steps { Run }

with Fs, Disk, FileInfo, FileControl = FakeDisk.new(), Env = FakeEnv.new(), Log = FakeLog.new()

// The store is a real one, so each change has to pass `State.rules` too.
fn run_history(
  seed: u64,
  has_standbys: Bool = false,
  has_holds: Bool = false,
  has_prunes: Bool = false,
  has_earlier_cutoffs: Bool = false,
) -> Model {
  with saved_state.Store = saved_state_disk.open_in(database, "data/{seed}") {
    var trial = Run.begin(seed)
    for _ in 0..3 {
      for _ in 0..35 {
        trial.keep_held_moments(run => {
          run.step()
          if has_standbys { run.standby_step() }
          if has_holds { run.hold_step() }
          if has_prunes { run.prune_step() }
          if has_earlier_cutoffs { run.earlier_cutoff_step() }
        })
      }

      compare_everything(trial.model)
    }

    trial.model
  }
}

test "after any history, every plan, rewind and moment agrees with the model" (seed: u64) {
  _ = run_history(seed)
}

// These are histories of their own, since reports leave fewer gaps for the other rules to meet.
test "with standbys too, each trim and every answer agrees with the model" (seed: u64) {
  _ = run_history(seed, has_standbys: true)
}

test "with holds too, each trim and every answer agrees with the model" (seed: u64) {
  _ = run_history(seed, has_standbys: seed % 4 == 0, has_holds: true)
}

test "with prunes too, every answer agrees with the model" (seed: u64) {
  _ = run_history(seed, has_standbys: seed % 4 == 0, has_holds: true, has_prunes: true)
}

// With no holds, a report is more often the only thing that needs a backup.
test "with prunes and standbys alone, every answer agrees with the model" (seed: u64) {
  _ = run_history(seed, has_standbys: true, has_prunes: true)
}

test "with cutoffs that go back, each trim frees just what the model does" (seed: u64) {
  _ = run_history(
    seed,
    has_standbys: seed % 4 == 0,
    has_holds: seed % 2 == 1,
    has_earlier_cutoffs: true,
  )
}

test "the histories reach a held moment whose next append is wholly trimmed" {
  var reached = 0
  for seed in 0..30 {
    if run_history(u64(seed), has_holds: true).has_a_hold_on_a_trimmed_append() { reached += 1 }
  }

  expect reached > 0
}

test "the histories reach a protected moment whose next append is wholly trimmed" {
  var reached = 0
  for seed in 0..30 {
    if run_history(u64(seed)).holds_a_trimmed_append() { reached += 1 }
  }

  expect reached > 0
}
