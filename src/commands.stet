// Carries out a request, and words its reply. A write is answered only once it's on disk, and a
// read sees only what's on disk.
import server/rules
import ./access { Caller }
import ./protocol { Request }
import ./refusal { Refusal }
import ./replies
import ./state { database }
import ./writing

pub fn run(caller: Caller, request: Request) -> Text {
  if not caller.role.may(request) { fail Refusal.forbidden }

  match request {
    :promote(promotion) => {
      database.change(
        rules.no_caller(),
        (state, _) => writing.promote(edit state, caller.name, promotion),
      )
      "OK\n"
    }
    :timelines => replies.timelines(database.state().timelines.all().to_list())
  }
}
