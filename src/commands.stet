// Carries out a request, and words its reply. A write is answered only once it's on disk, and a
// read sees only what's on disk.
import server/rules
import ./protocol { Request }
import ./state { database }
import ./writing

pub fn run(request: Request) -> Text {
  match request {
    :promote(promotion) => {
      database.change(rules.no_caller(), (state, _) => writing.promote(edit state, promotion))
      "OK\n"
    }
  }
}
