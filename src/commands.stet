// Carries out a request, and words its reply. A write is answered only once it's on disk, and a
// read sees only what's on disk.
import error
import tasks
import server/rules
import server/saved_state
import server/store
import ./access { Caller }
import ./catalog
import ./holds
import ./plans { Backup }
import ./protocol { Request }
import ./pruning { KeepCount }
import ./reading
import ./refusal { Refusal }
import ./replies { Reply }
import ./restoring
import ./standbys
import ./state { database, State }
import ./trimming
import ./windows
import ./writing

// `body` is the bytes that followed the request's line.
pub fn run(caller: Caller, request: Request, body: [u8]) -> Reply {
  if not caller.role.may(request) { fail Refusal.forbidden }

  match request {
    :promote(promotion) => {
      change((state, tx) => writing.promote(edit state, caller.name, promotion, tx.now))
      replies.done()
    }
    :append(at, written, _) => replies.number(change((state, tx) => {
      writing.append(edit state, caller.name, at, written, body, tx.now)
    }))
    :timelines => replies.timelines(database.state().timelines.all().to_list())
    :read(piece) =>
      replies.log(store.read_state(database.state(), state => reading.read(state, piece)))
    :rewind(reached) => replies.rewind(database.state().tree().rewind(reached))
    :standby(reached) => {
      change((state, _) => standbys.report(edit state, caller.name, reached))
      replies.done()
    }
    :standbys => replies.standbys(database.state().standbys.all().to_list())
    :dismiss(server) => {
      change_to_free((state, _) => standbys.dismiss(edit state, server))
      replies.done()
    }
    :add_backup(backup) => {
      change((state, _) => catalog.add_backup(edit state, backup))
      replies.done()
    }
    :forget_backup(name) => {
      change_to_free((state, _) => catalog.forget_backup(edit state, name))
      replies.done()
    }
    :prune(count) => replies.backups(prune(count))
    :backups => replies.backups(database.state().catalog())
    :plan(target) => {
      now = Clock.now()
      replies.plan(store.read_state(database.state(), state => restoring.plan(state, target, now)))
    }
    :protect(name, target) =>
      replies.plan(change((state, tx) => restoring.protect(edit state, name, target, tx.now)))
    :release(name) => {
      change_to_free((state, _) => restoring.release(edit state, name))
      replies.done()
    }
    :point(name) => replies.plan(restoring.protected_plan(database.state(), name))
    :points =>
      replies.points(database.state().protected.all().map(row => (row.key(), row.value().target)))
    :windows => {
      now = Clock.now()
      replies.windows(store.read_state(database.state(), state => windows.list(state, now)))
    }
    :hold(name, hold) => {
      change((state, tx) => holds.add(edit state, name, hold, tx.now))
      replies.done()
    }
    :lift(name) => {
      change_to_free((state, _) => holds.lift(edit state, name))
      replies.done()
    }
    :holds => replies.holds(database.state().holds.all().to_list())
    :trim(cutoff) => replies.number(trim(cutoff))
  }
}

fn prune(count: KeepCount) -> List<Backup> {
  // The store turns to its reserve only once a write has found the disk full. This one can be large
  // enough to be that write.
  prune_once(count) catch error.Error { status: 507, effect: :not_applied, .. } {
    prune_once(count)
  }
}

fn prune_once(count: KeepCount) -> List<Backup> {
  change_to_free((state, _) => pruning.prune(edit state, count))
}

fn trim(cutoff: Moment) -> Int {
  trimmed_size = change_to_free((state, tx) => trimming.trim(edit state, cutoff, tx.now))

  // Old gaps are swept too, in case a crash interrupted an earlier trim.
  every_gap = database.state().gaps.all().values().flat_map(own => own)
  for gaps in every_gap.chunks(trimming.max_gaps_per_sweep) {
    while change_to_free((state, _) => trimming.sweep(edit state, gaps)) {}
  }

  trimmed_size
}

// The store stops a task that meets log which it can't read. So a change has a task of its own, as
// `store.read_state` gives a read, and the connection's task is left to answer.
fn change<T: Copy + Owned>(apply: saved_state.Edit<State, T, Refusal>) -> T {
  tasks.isolated(() => database.change(rules.no_caller(), apply)) catch tasks.StopReport(stop) {
    if stop.code == tasks.damaged_row_code {
      fail error.failed("the log is damaged", :damaged, :store)
    }

    fail error.outcome_unknown("a change was stopped", :other, :store)
  }
}

// A change on the way to freeing space, which has to work when the disk is full.
fn change_to_free<T: Copy + Owned>(apply: saved_state.Edit<State, T, Refusal>) -> T {
  change((state, tx) => {
    tx.allow_when_full()
    apply(edit state, edit tx)
  })
}
