// Sends random histories to the commands and to a slow model, and compares every answer. The model,
// the steps and the comparisons are in histories/.
import system { FakeDisk, FakeEnv, FakeLog }
import server/saved_state_disk
import ./histories/comparisons { compare_everything }
import ./histories/model { Model }
import ./histories/steps { Extra, Run }

with Fs, Disk, FileInfo, FileControl = FakeDisk.new(), Env = FakeEnv.new(), Log = FakeLog.new()

// The store is a real one, so each change has to pass `State.rules` too.
fn run_history(seed: u64, extras: [Extra]) -> Model {
  with saved_state.Store = saved_state_disk.open_in(database, "data/{seed}") {
    var trial = Run.begin(seed)
    for _ in 0..3 {
      for _ in 0..35 { trial.step(extras) }
      compare_everything(trial.model)
    }

    trial.model
  }
}

fn only_if(is_wanted: Bool, extra: Extra) -> List<Extra> {
  if is_wanted { [extra] } else { [] }
}

test "after any history, every plan, rewind and moment agrees with the model" (seed: u64) {
  _ = run_history(seed, [])
}

// These are histories of their own, since reports leave fewer gaps for the other rules to meet.
test "with standbys too, each trim and every answer agrees with the model" (seed: u64) {
  _ = run_history(seed, [:standbys])
}

test "with holds too, each trim and every answer agrees with the model" (seed: u64) {
  _ = run_history(seed, only_if(seed % 4 == 0, :standbys) + [:holds])
}

test "with prunes too, every answer agrees with the model" (seed: u64) {
  _ = run_history(seed, only_if(seed % 4 == 0, :standbys) + [:holds, :prunes])
}

// With no holds, a report is more often the only thing that needs a backup.
test "with prunes and standbys alone, every answer agrees with the model" (seed: u64) {
  _ = run_history(seed, [:standbys, :prunes])
}

test "with cutoffs that go back, each trim frees just what the model does" (seed: u64) {
  others = only_if(seed % 4 == 0, :standbys) + only_if(seed % 2 == 1, :holds)
  _ = run_history(seed, others + [:earlier_cutoffs])
}

test "the histories reach a held moment whose next append is wholly trimmed" {
  var reached = 0
  for seed in 0..30 {
    if run_history(u64(seed), [:holds]).keeps_a_trimmed_append_for_a_hold() { reached += 1 }
  }

  expect reached > 0
}

test "the histories reach a protected moment whose next append is wholly trimmed" {
  var reached = 0
  for seed in 0..30 {
    if run_history(u64(seed), []).keeps_a_trimmed_append_for_a_point() { reached += 1 }
  }

  expect reached > 0
}
