// WINDOWS, HOLD and LIFT. What else a hold keeps is in trimming.tests and pruning.tests.
import tasks
import time
import server/scenarios { move_clock }
import ../main {
  append, ask, cut_power_and_restart, dated, listing, mid_line, send, sign_in, with_five_hours,
  with_server,
}

with scenarios

// ## Windows

test "the windows shrink as backups are forgotten and log is trimmed" {
  with_five_hours(() => {
    expect send("rio", "WINDOWS") == listing(["window 00:00 05:00"])
    expect ask("FORGET base") == "OK"
    expect ask("WINDOWS") == listing(["window 02:00 05:00"])
    expect ask("TRIM 09:00") == "OK 16"
    expect ask("WINDOWS") == listing(["window 04:00 05:00"])
    expect ask("FORGET new") == "OK"
    expect ask("WINDOWS") == "OK 0"
  })
}

test "a window has only settled moments, and a failover doesn't split it" {
  with_server(() => {
    expect ask("WINDOWS") == "OK 0"
    expect send("rio", "PROMOTE 1 - 0 00:00") == "OK"
    expect send("rio", "BACKUP base 1 0 0") == "OK"
    expect append("rio", "1 0", "ab", "00:00") == "OK 2"
    expect ask("WINDOWS") == "OK 0"
    expect send("recife", "PROMOTE 2 1 1 01:00") == "OK"
    expect send("natal", "PROMOTE 3 1 2 01:00") == "OK"
    expect append("natal", "3 2", "c", "2026-05-04T02:00:00.000001Z") == "OK 3"
    expect ask("WINDOWS") == listing(["window 00:00 2026-05-04T02:00:00.000001Z"])
  })
}

test "a window ends where PLAN starts to refuse, if the follower's clock is set back" {
  with_five_hours(() => {
    now = time.parse(ask("PLAN 9999-01-01T00:00:00Z").trim_prefix("ERR future ")) else panic("now")
    move_clock((time.parse(dated("02:30")) else panic("a time")) - now)
    expect ask("WINDOWS").starts_with("OK 1\n{dated("window 00:00")} 2026-05-04T02:35:")
    expect ask("PLAN 02:35").ends_with("target 1 8")
    expect ask("PLAN 02:36").starts_with("ERR future")
    expect ask("HOLD audit 01:00 03:00").starts_with("ERR future")
    expect ask("HOLD audit 01:00 02:35") == "OK"

    // The hold's moments will be restorable again once the clock is right.
    move_clock(-24h)
    expect ask("WINDOWS") == "OK 0"
    expect ask("FORGET base") == "ERR held audit"
  })
}

// ## Holds

test "a hold comes from a technician, and its settled moments have to be restorable" {
  with_five_hours(() => {
    for request in ["HOLD a 01:00 02:00", "LIFT a"] {
      expect send("rio", request) == "ERR forbidden"
    }

    expect ask("HOLD a 2062-05-04T12:00:00Z -").starts_with("ERR future 2027-")
    expect ask("HOLD a 05:00 -") == dated("ERR pending 05:00")
    expect ask("HOLD a 2026-05-03T23:00:00Z 01:00") == "ERR missing"
    expect ask("FORGET base") == "OK"
    expect ask("HOLD a 01:00 03:00") == "ERR no-backup"
    expect ask("HOLD a 02:00 07:00") == "OK"
    expect ask("HOLD a 2026-05-03T23:00:00-03:00 07:00") == "OK"

    // The name is checked before the period.
    for period in ["02:00 06:00", "02:00 -", "05:00 -", "2062-05-04T12:00:00Z -"] {
      expect ask("HOLD a {period}") == "ERR exists"
    }

    expect send("rio", "HOLDS") == listing(["hold a 02:00 07:00"])
    expect ask("HOLD b 03:00 03:00") == "ERR bad"
  })
}

test "a period is refused as its earliest unrestorable moment is" {
  with_server(() => { expect ask("HOLD audit 00:00 -") == "ERR missing" })
  with_five_hours(() => {
    expect ask("FORGET base") == "OK"
    expect ask("TRIM 09:00") == "OK 16"
    expect send("recife", "PROMOTE 2 1 6 06:00") == "OK"
    expect send("natal", "PROMOTE 3 1 10 07:00") == "OK"
    expect append("natal", "3 10", "X", "08:00") == "OK 11"
    expect ask("HOLD audit 03:59 -") == "ERR trimmed"
    expect ask("HOLD audit 04:00 -") == "ERR no-backup"
    expect ask("HOLD audit 07:00 -") == "ERR trimmed"
    expect ask("HOLD audit 04:00 2026-05-04T06:00:00.000001Z") == "ERR no-backup"
    expect ask("HOLD audit 04:00 06:00") == "OK"
  })
}

test "holds are listed by name, apart from the points, until they're lifted" {
  with_five_hours(() => {
    far = "9999-12-31T23:59:59.999999Z"
    expect ask("PROTECT audit 1 0").starts_with("OK")
    for hold in ["week 01:00 -", "audit 00:00 02:00", "Far 01:00 {far}"] {
      expect ask("HOLD {hold}") == "OK"
    }

    expect ask("RELEASE week") == "ERR missing"
    expect ask("LIFT audit") == "OK"
    expect ask("LIFT audit") == "ERR missing"

    cut_power_and_restart()
    expect ask("HOLDS") == listing(["hold Far 01:00 {far}", "hold week 01:00 -"])
    expect ask("POINTS") == listing(["point audit 1 0"])
  })
}

test "whatever fails, an acknowledged hold is kept" {
  with_five_hours(() => {
    reply = simulate(() => ask("HOLD audit 01:30 03:00"))

    cut_power_and_restart()
    listed = ask("HOLDS")
    expect listed == listing(["hold audit 01:30 03:00"]) or (listed == "OK 0" and reply != "OK")
  })
}

// ## Forgetting a backup under a hold

test "a held moment's backup can be forgotten only if another will do" {
  with_five_hours(() => {
    expect ask("HOLD audit 02:30 03:30") == "OK"
    expect ask("FORGET mid") == "OK"
    expect ask("FORGET base") == "ERR held audit"
    expect ask("BACKUP mid 1 8 8") == "OK"
    expect ask("TRIM 09:00") == "OK 11"
    expect ask("FORGET base") == "OK"
    expect ask("FORGET mid") == "ERR held audit"
    expect ask("PROTECT hearing 02:30") == listing([mid_line, "target 1 8"])
    expect ask("FORGET mid") == "ERR protected hearing"
  })
}

test "a refusal names the first hold that would lose a moment, even one that isn't settled" {
  with_five_hours(() => {
    for hold in ["z 04:00 -", "a 04:00 06:00", "m 04:00 2026-05-04T06:00:00.000001Z"] {
      expect ask("HOLD {hold}") == "OK"
    }

    expect ask("TRIM 09:00") == "OK 16"
    expect send("natal", "PROMOTE 2 1 6 06:00") == "OK"
    expect send("natal", "BACKUP two 2 6 6") == "OK"
    expect ask("FORGET two") == "ERR held m"
    expect ask("FORGET new") == "ERR held a"
  })
}

test "a backup can be forgotten if it only serves positions that no held moment means" {
  with_five_hours(() => {
    expect ask("FORGET base") == "OK"
    expect ask("BACKUP odd 1 5 5") == "OK"
    expect ask("HOLD all 02:00 -") == "OK"
    expect ask("FORGET odd") == "OK"
  })
}

test "of two backups that a hold could use, only one is forgotten when both are asked at once" {
  with_five_hours(() => {
    sign_in("second desk", "ana")
    expect ask("HOLD audit 02:30 03:30") == "OK"
    replies = simulate(only: [], () => {
      tasks.all(() => send("second desk", "FORGET base"), () => ask("FORGET mid"))
    })

    expect replies is ("OK", "ERR held audit") | ("ERR held audit", "OK")
  })
}
