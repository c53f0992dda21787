// Carries out a request, and words its reply. A write is answered only once it's on disk, and a
// read sees only what's on disk.
import server/rules
import server/saved_state
import server/store
import ./access { Caller }
import ./protocol { Request }
import ./reading
import ./refusal { Refusal }
import ./replies { Reply }
import ./restoring
import ./state { database, State }
import ./writing

// `body` is the bytes that followed the request's line.
pub fn run(caller: Caller, request: Request, body: [u8]) -> Reply {
  if not caller.role.may(request) { fail Refusal.forbidden }

  match request {
    :promote(promotion) => {
      change((state, _) => writing.promote(edit state, caller.name, promotion))
      replies.done()
    }
    :append(at, _) =>
      replies.number(change((state, _) => writing.append(edit state, caller.name, at, body)))
    :timelines => replies.timelines(database.state().timelines.all().to_list())
    :read(piece) =>
      replies.log(store.read_state(database.state(), state => reading.read(state, piece)))
    :rewind(reached) => replies.rewind(database.state().tree().rewind(reached))
    :add_backup(backup) => {
      change((state, _) => restoring.add_backup(edit state, backup))
      replies.done()
    }
    :forget_backup(name) => {
      change((state, _) => restoring.forget_backup(edit state, name))
      replies.done()
    }
    :backups => replies.backups(database.state().backups.all().values())
    :plan(target) => replies.plan(restoring.plan(database.state(), target))
  }
}

fn change<T: Copy + Owned>(apply: saved_state.Edit<State, T, Refusal>) -> T {
  database.change(rules.no_caller(), apply)
}
