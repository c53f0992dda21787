// BACKUP, PLAN, PROTECT and RELEASE.
import tasks
import server/scenarios
import ../main {
  append, ask, audit_plan, cut_power_and_restart, dated, listing, send, with_server,
  with_two_backups,
}

with scenarios

// ## Plans

test "a plan skips a newer backup that's on an abandoned branch" {
  with_server(() => {
    expect send("rio", "PROMOTE 1 - 1 12:00") == "OK"
    expect append("rio", "1 1", "bcdef") == "OK 6"
    expect send("rio", "BACKUP monday 1 1 2") == "OK"
    expect send("rio", "BACKUP monday 1 1 2") == "OK"
    expect send("rio", "BACKUP monday 1 1 3") == "ERR exists"
    expect send("rio", "BACKUP tuesday 1 0 2") == "ERR range 1 2"
    expect send("rio", "BACKUP tuesday 1 5 7") == "ERR range 1 6"
    expect send("rio", "BACKUP tuesday 1 5 5") == "OK"
    expect send("recife", "PROMOTE 2 1 4 12:00") == "OK"
    expect append("recife", "2 4", "XYZ") == "OK 7"

    cut_power_and_restart()
    expect ask("PLAN 2 6")
      == listing(["backup monday 1 1 2", "piece 1 1 4", "piece 2 4 6", "target 2 6"])
    expect ask("PLAN 1 6") == listing(["backup tuesday 1 5 5", "piece 1 5 6", "target 1 6"])

    expect ask("FORGET monday") == "OK"
    expect ask("FORGET monday") == "ERR missing"
    expect ask("BACKUPS") == listing(["backup tuesday 1 5 5"])
    expect ask("PLAN 2 6") == "ERR no-backup"
  })
}

test "a restore to a moment goes to the branch that was in use then" {
  with_server(() => {
    expect send("rio", "PROMOTE 1 - 0 12:00") == "OK"
    expect send("rio", "BACKUP base 1 0 0") == "OK"
    expect append("rio", "1 0", "ab", "13:00") == "OK 2"
    expect append("rio", "1 2", "c", "13:00") == "OK 3"
    expect append("rio", "1 3", "def", "14:00") == "OK 6"
    expect send("recife", "PROMOTE 2 1 4 15:00") == "OK"
    expect append("recife", "2 4", "XYZ", "16:00") == "OK 7"

    cut_power_and_restart()
    expect ask("PLAN 2026-05-04T11:59:59Z") == "ERR missing"
    expect ask("PLAN 2026-05-04T12:59:59.999999Z").ends_with("target 1 0")
    expect ask("PLAN 13:00").ends_with("target 1 3")
    expect ask("PLAN 2026-05-04T11:30:00-03:00").ends_with("target 1 6")
    expect ask("PLAN 15:00").ends_with("target 2 4")
    expect ask("PLAN 2026-06-01T00:00:00Z").ends_with("target 2 7")
    expect ask("PLAN 2062-06-01T00:00:00Z").starts_with("ERR future 2027-")
  })
}

// ## Protected points

test "a protected point keeps its plan and its backup until it's released" {
  with_two_backups(() => {
    expect ask("PROTECT audit 1 7") == "ERR range 0 6"
    expect ask("PROTECT audit 1 1") == audit_plan
    expect ask("BACKUP nearer 1 1 1") == "OK"
    expect ask("PROTECT audit 1 1") == audit_plan
    expect ask("PROTECT audit 14:00") == "ERR exists"

    cut_power_and_restart()
    expect ask("POINTS") == listing(["point audit 1 1"])
    expect ask("POINT audit") == audit_plan
    expect ask("FORGET old") == "ERR protected audit"
    expect ask("RELEASE audit") == "OK"
    expect ask("RELEASE audit") == "ERR missing"
    expect ask("POINT audit") == "ERR missing"
    expect ask("FORGET old") == "OK"
  })
}

// ## Protecting a moment while its log may still be on its way

fn plan_from_base(end: Int) -> Text {
  listing(["backup base 1 0 0", "piece 1 0 {end}", "target 1 {end}"])
}

test "a moment can be protected only once something later has been recorded" {
  with_server(() => {
    expect ask("PROTECT hearing 12:00") == "ERR missing"
    expect send("rio", "PROMOTE 1 - 0 09:00") == "OK"
    expect send("rio", "BACKUP base 1 0 0") == "OK"
    expect append("rio", "1 0", "abcd", "10:00") == "OK 4"
    expect ask("PROTECT hearing 12:00") == dated("ERR pending 10:00")
    expect ask("POINTS") == "OK 0"
    expect ask("PLAN 12:00") == plan_from_base(4)

    // An equal time isn't enough.
    expect append("rio", "1 4", "ef", "11:00") == "OK 6"
    expect ask("PROTECT early 11:00") == dated("ERR pending 11:00")
    expect ask("PROTECT early 10:59") == plan_from_base(4)
    expect ask("RELEASE early") == "OK"

    // A position doesn't have to wait.
    expect ask("PROTECT tip 1 6") == plan_from_base(6)
    expect ask("RELEASE tip") == "OK"

    expect append("rio", "1 6", "gh", "13:00") == "OK 8"
    expect ask("PROTECT hearing 12:00") == plan_from_base(6)
    expect ask("PROTECT hearing 12:00") == plan_from_base(6)

    // The log that came late outlasts a trim.
    expect send("rio", "BACKUP new 1 8 8") == "OK"
    expect ask("TRIM 14:00") == "OK 1"
    cut_power_and_restart()
    expect ask("PLAN 12:00") == plan_from_base(6)
    expect ask("POINT hearing") == plan_from_base(6)
    expect ask("READ 1 0 6") == "OK 6\nabcdef"

    // A promotion settles a moment too.
    expect ask("PROTECT close 13:30") == dated("ERR pending 13:00")
    expect send("recife", "PROMOTE 2 1 8 15:00") == "OK"
    expect ask("PROTECT close 13:30") == listing(["backup new 1 8 8", "target 1 8"])
    expect ask("PROTECT next 15:00") == dated("ERR pending 15:00")

    // The order of the refusals.
    expect ask("PROTECT hearing 16:00") == dated("ERR pending 15:00")
    expect ask("PROTECT next 08:00") == "ERR missing"
    expect ask("PROTECT next 2062-05-04T12:00:00Z").starts_with("ERR future 2027-")
    expect send("recife", "PROTECT next 16:00") == "ERR forbidden"
  })
}

test "a repeated or refused write settles nothing, and pending comes before no-backup" {
  with_server(() => {
    expect send("rio", "PROMOTE 1 - 0 09:00") == "OK"
    expect append("rio", "1 0", "abcd", "10:00") == "OK 4"
    expect append("rio", "1 0", "abcd", "13:00") == "OK 4"
    expect append("rio", "1 5", "f", "13:00") == "ERR expected 4"
    expect send("recife", "PROMOTE 2 1 5 13:00") == "ERR range 0 4"
    expect ask("PROTECT hearing 12:00") == dated("ERR pending 10:00")
    expect ask("PROTECT hearing 09:30") == "ERR no-backup"
  })
}

test "a moment that's protected as its log arrives is either refused or has all of it" {
  with_server(() => {
    expect send("rio", "PROMOTE 1 - 0 09:00") == "OK"
    expect send("rio", "BACKUP base 1 0 0") == "OK"
    (_, protected) = simulate(only: [], () => {
      tasks.all(
        () => {
          expect append("rio", "1 0", "ab", "12:00") == "OK 2"
          expect append("rio", "1 2", "cd", "13:00") == "OK 4"
        },
        () => [ask("PROTECT hearing 12:00"), ask("PROTECT hearing 12:00")],
      )
    })

    for reply in protected {
      expect [dated("ERR pending 09:00"), dated("ERR pending 12:00"), plan_from_base(2)].has(reply)
    }
  })
}

test "a protected moment is still found by its time if the next byte had already been trimmed" {
  with_two_backups(() => {
    expect send("rio", "BACKUP before 1 2 2") == "OK"
    expect send("rio", "BACKUP amid 1 3 3") == "OK"
    expect ask("FORGET new") == "OK"
    expect ask("TRIM 14:00") == "OK 3"

    plan = listing(["backup before 1 2 2", "target 1 2"])
    expect ask("PROTECT hearing 13:30") == plan
    expect send("rio", "BACKUP last 1 6 6") == "OK"
    expect ask("TRIM 15:00") == "OK 3"

    cut_power_and_restart()
    expect ask("PLAN 13:30") == plan
    expect ask("PROTECT hearing 13:30") == plan
    expect ask("READ 1 2 4") == "ERR trimmed"

    expect ask("RELEASE hearing") == "OK"
    expect ask("TRIM 15:00") == "OK 0"
    expect ask("PLAN 13:30") == "ERR trimmed"
  })
}
