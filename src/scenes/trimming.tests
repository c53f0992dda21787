// TRIM, and what it has to spare.
import tasks
import server/scenarios
import ../main {
  append, ask, audit_plan, base_line, cut_power_and_restart, fail_over_to, kill_and_restart,
  listing, mid_line, new_line, send, sign_in, with_five_hours, with_three_backups, with_two_backups,
}

with scenarios

// ## Protected points and the cutoff

test "a trim spares a protected point, and what leads to the cutoff" {
  with_two_backups(() => {
    expect ask("PROTECT audit 1 1") == audit_plan
    expect ask("TRIM 2062-05-04T15:00:00Z").starts_with("ERR future")
    expect ask("TRIM 2026-05-04T13:59:59Z") == "OK 0"
    expect ask("TRIM 15:00") == "OK 2"

    cut_power_and_restart()
    expect ask("PLAN 1 1") == audit_plan
    expect ask("READ 1 0 1") == "OK 1\na"
    expect ask("READ 1 4 6") == "OK 2\nef"
    for request in ["READ 1 0 6", "PLAN 1 3", "PROTECT late 1 3", "PLAN 13:30"] {
      expect ask(request) == "ERR trimmed"
    }

    expect ask("RELEASE audit") == "OK"
    expect ask("TRIM 15:00") == "OK 2"
    expect ask("READ 1 0 1") == "ERR trimmed"
  })
}

test "a trim spares the old log that a later timeline branched from" {
  with_two_backups(() => {
    expect send("recife", "PROMOTE 2 1 3 16:00") == "OK"
    expect ask("TRIM 15:00") == "OK 1"
    expect ask("READ 1 0 3") == "OK 3\nabc"
  })
}

test "a point that's protected during a trim is either refused or kept" {
  with_two_backups(() => {
    (protected, _) = simulate(only: [], () => {
      sign_in("second desk", "ana")
      tasks.all(() => send("second desk", "PROTECT audit 1 1"), () => ask("TRIM 15:00"))
    })

    outcome = (protected, ask("READ 1 0 1"))
    expect outcome == (audit_plan, "OK 1\na") or outcome == ("ERR trimmed", "ERR trimmed")
  })
}

test "whatever fails during a trim, what's needed is kept, and it can be run again" {
  with_two_backups(() => {
    expect ask("PROTECT audit 1 1") == audit_plan
    first = simulate(() => ask("TRIM 15:00"))

    cut_power_and_restart()
    second = ask("TRIM 15:00")
    expect second == "OK 0" or (second == "OK 2" and first != "OK 2")
    expect ask("READ 1 0 1") == "OK 1\na"
    expect ask("READ 1 2 4") == "ERR trimmed"
    expect ask("READ 1 4 6") == "OK 2\nef"
  })
}

// ## A cutoff from before the last one

test "a cutoff whose position is no longer known counts as the next moment whose position is" {
  with_five_hours(() => {
    expect ask("HOLD audit 01:30 03:00") == "OK"
    expect ask("TRIM 09:00") == "OK 7"
    expect ask("TRIM 03:00") == "OK 0"
    expect ask("LIFT audit") == "OK"
    expect ask("TRIM 03:00") == "OK 9"
    expect ask("READ 1 0 1") == "ERR trimmed"
    expect ask("WINDOWS") == listing(["window 04:00 05:00"])
  })
}

test "a forgotten cutoff moves on to a later timeline, if that began with the last append" {
  with_five_hours(() => {
    expect send("recife", "PROMOTE 2 1 20 05:00") == "OK"
    expect append("recife", "2 20", "uv", "06:00") == "OK 22"
    expect append("recife", "2 22", "wx", "06:00") == "OK 24"
    expect send("recife", "BACKUP two 2 22 22") == "OK"
    expect ask("PROTECT tied 2 23").starts_with("OK")
    expect send("natal", "PROMOTE 3 1 2 06:00") == "OK"
    expect ask("TRIM 09:00") == "OK 20"

    // "wx" is still stored, but no moment means the position before it, or the one after.
    expect ask("RELEASE tied") == "OK"
    expect ask("TRIM 03:00") == "OK 2"
    expect ask("PLAN 06:00") == listing([base_line, "piece 1 0 2", "target 3 2"])
  })
}

test "a cutoff within a lifted hold's period keeps the rest of that period" {
  with_five_hours(() => {
    expect ask("HOLD audit 01:30 03:00") == "OK"
    expect ask("TRIM 09:00") == "OK 7"
    expect ask("LIFT audit") == "OK"
    expect ask("TRIM 02:30") == "OK 8"
    expect ask("PLAN 02:30") == listing([mid_line, "target 1 8"])
  })
}

// ## Standbys

test "a standby can catch up after a trim, or be promoted and restored" {
  with_three_backups(() => {
    expect send("natal", "STANDBY 1 6") == "OK"
    expect ask("TRIM 09:00") == "OK 4"
    expect ask("READ 1 6 8") == "OK 2\ngh"
    expect send("natal", "PROMOTE 2 1 6 10:00") == "OK"
    expect append("natal", "2 6", "XY", "11:00") == "OK 8"
    expect ask("PLAN 11:00")
      == listing(["backup mid 1 4 4", "piece 1 4 6", "piece 2 6 8", "target 2 8"])
    expect ask("STANDBYS") == "OK 0"
  })
}

test "a trim frees log as a standby moves on, even past the follower's end" {
  with_three_backups(() => {
    expect send("natal", "STANDBY 1 2") == "OK"
    kill_and_restart()
    expect ask("STANDBYS") == listing(["standby natal 1 2"])
    expect ask("TRIM 09:00") == "OK 0"
    for position in [6, 20] {
      expect send("natal", "STANDBY 1 {position}") == "OK"
      expect ask("TRIM 09:00") == "OK 4"
    }

    expect ask("STANDBYS") == listing(["standby natal 1 20"])
  })
}

test "a trim spares a standby's own history on an abandoned branch" {
  with_three_backups(() => {
    expect send("recife", "PROMOTE 2 1 3 03:00") == "OK"
    expect append("recife", "2 3", "XYZ", "04:00") == "OK 6"
    expect send("recife", "BACKUP two 2 6 6") == "OK"
    expect send("rio", "STANDBY 1 7") == "OK"
    expect ask("TRIM 09:00") == "OK 1"
    expect ask("READ 1 0 7") == "OK 7\nabcdefg"
    expect ask("READ 2 3 6") == "OK 3\nXYZ"
    expect ask("READ 1 7 8") == "ERR trimmed"
  })
}

test "a trim allows for a failover that came after a report" {
  with_three_backups(() => {
    expect send("natal", "STANDBY 1 8") == "OK"
    expect send("recife", "PROMOTE 2 1 5 03:00") == "OK"
    expect append("recife", "2 5", "XYZ", "04:00") == "OK 8"
    expect send("recife", "BACKUP two 2 8 8") == "OK"
    expect ask("TRIM 09:00") == "OK 4"
    expect ask("PLAN 2 6")
      == listing(["backup mid 1 4 4", "piece 1 4 5", "piece 2 5 6", "target 2 6"])
  })
}

test "a trim frees a dismissed standby's log, which can't be reported again" {
  with_three_backups(() => {
    expect send("recife", "STANDBY 1 6") == "OK"
    expect send("natal", "STANDBY 1 2") == "OK"
    expect ask("STANDBYS") == listing(["standby natal 1 2", "standby recife 1 6"])
    expect ask("DISMISS natal") == "OK"
    expect ask("DISMISS natal") == "ERR missing"
    expect ask("TRIM 09:00") == "OK 4"
    expect send("natal", "STANDBY 1 2") == "ERR trimmed"
    expect send("recife", "STANDBY 1 3") == "ERR trimmed"
    expect ask("STANDBYS") == listing(["standby recife 1 6"])
  })
}

test "a standby that no backup leads to keeps all of its line" {
  with_three_backups(() => {
    expect send("natal", "STANDBY 1 6") == "OK"
    expect send("natal", "PROMOTE 3 1 6 03:00") == "ERR stale 1"
    expect ask("STANDBYS") == listing(["standby natal 1 6"])
    for backup in ["base", "mid"] { expect ask("FORGET {backup}") == "OK" }
    expect ask("TRIM 09:00") == "OK 0"
  })
}

test "a report brings back no restore that an earlier trim took" {
  with_three_backups(() => {
    for backup in ["mid", "new"] { expect ask("FORGET {backup}") == "OK" }
    expect send("rio", "BACKUP long 1 4 8") == "OK"
    expect ask("TRIM 09:00") == "OK 4"
    expect send("natal", "STANDBY 1 6") == "OK"
    expect ask("TRIM 09:00") == "OK 0"
    expect ask("PLAN 1 6") == "ERR trimmed"
  })
}

test "a failback by a server with no report can leave a standby lacking log that's trimmed" {
  with_five_hours(() => {
    fail_over_to("recife")
    expect send("natal", "STANDBY 2 8") == "OK"
    expect ask("TRIM 07:00") == "OK 14"
    expect send("rio", "PROMOTE 3 1 20 08:00") == "OK"
    expect ask("REWIND 2 8") == listing(["keep 6", "piece 1 6 20"])
    expect ask("READ 1 6 20") == "ERR trimmed"
    expect ask("STANDBYS") == listing(["standby natal 2 8"])
  })
}

test "a report that's made during a trim is either refused or covered" {
  with_three_backups(() => {
    (reported, trimmed) = simulate(only: [], () => {
      tasks.all(() => send("natal", "STANDBY 1 6"), () => ask("TRIM 09:00"))
    })

    expect (reported, trimmed, ask("READ 1 4 8")) is ("OK", "OK 4", "OK 4\nefgh")
      | ("ERR trimmed", "OK 8", "ERR trimmed")
  })
}

// ## Holds

test "a trim spares a held period until it's lifted" {
  with_five_hours(() => {
    expect ask("HOLD audit 01:30 03:00") == "OK"
    kill_and_restart()
    expect ask("HOLDS") == listing(["hold audit 01:30 03:00"])
    expect ask("TRIM 09:00") == "OK 7"
    expect ask("WINDOWS") == listing(["window 00:00 03:00", "window 04:00 05:00"])
    expect ask("PLAN 02:59") == listing([mid_line, "target 1 8"])
    expect ask("PLAN 03:00") == "ERR trimmed"
    expect ask("LIFT audit") == "OK"
    expect ask("LIFT audit") == "ERR missing"
    expect ask("TRIM 09:00") == "OK 9"
  })
}

test "a hold covers each timeline that was in use in its period" {
  with_five_hours(() => {
    fail_over_to("recife")
    expect append("recife", "2 8", "ZW", "08:00") == "OK 10"
    expect send("recife", "BACKUP two 2 10 10") == "OK"
    expect ask("HOLD audit 04:30 06:30") == "OK"
    expect ask("TRIM 09:00") == "OK 13"
    expect ask("WINDOWS") == listing(["window 00:00 02:00", "window 04:00 07:00"])
    expect ask("PLAN 05:30") == listing([new_line, "piece 1 16 20", "target 1 20"])
    expect ask("PLAN 06:15") == listing([base_line, "piece 1 0 6", "target 2 6"])
    for backup in ["new", "base"] { expect ask("FORGET {backup}") == "ERR held audit" }
    expect ask("FORGET mid") == "OK"
  })
}

test "a hold with no end keeps what arrives later, and a promotion can leave a hole in it" {
  with_five_hours(() => {
    expect ask("HOLD all 04:00 -") == "OK"
    expect ask("HOLDS") == listing(["hold all 04:00 -"])
    expect append("rio", "1 20", "uv", "06:00") == "OK 22"
    expect send("rio", "BACKUP last 1 22 22") == "OK"
    expect ask("TRIM 09:00") == "OK 16"
    expect ask("FORGET new") == "ERR held all"
    expect send("natal", "PROMOTE 2 1 6 07:00") == "OK"
    expect append("natal", "2 6", "XY", "08:00") == "OK 8"
    expect send("natal", "BACKUP two 2 8 8") == "OK"
    expect append("natal", "2 8", "Z", "08:30") == "OK 9"
    expect ask("WINDOWS") == listing(["window 04:00 07:00", "window 08:00 08:30"])
    expect ask("HOLD all 04:00 -") == "OK"
    expect ask("HOLD again 04:00 -") == "ERR trimmed"
    expect ask("FORGET two") == "ERR held all"
  })
}

test "a hold that ends in the future keeps what arrives until then" {
  with_five_hours(() => {
    expect ask("HOLD morning 04:00 06:30") == "OK"
    expect append("rio", "1 20", "uv", "06:00") == "OK 22"
    expect append("rio", "1 22", "wx", "07:00") == "OK 24"
    expect append("rio", "1 24", "yz", "08:00") == "OK 26"
    expect send("rio", "BACKUP last 1 26 26") == "OK"
    expect ask("TRIM 09:00") == "OK 19"
    expect ask("WINDOWS") == listing(["window 04:00 07:00"])
  })
}

test "a held moment is still found by its time if the next byte had already been trimmed" {
  with_five_hours(() => {
    windows = listing(["window 02:00 03:00", "window 04:00 05:00"])
    expect ask("BACKUP odd 1 10 10") == "OK"
    expect ask("PROTECT p 1 10") == listing(["backup odd 1 10 10", "target 1 10"])
    expect ask("TRIM 09:00") == "OK 15"
    expect ask("WINDOWS") == windows
    expect ask("HOLD audit 02:00 03:00") == "OK"
    expect ask("RELEASE p") == "OK"
    expect ask("TRIM 09:00") == "OK 1"
    expect ask("PLAN 02:30") == listing([mid_line, "target 1 8"])
    expect ask("WINDOWS") == windows

    expect ask("LIFT audit") == "OK"
    expect ask("TRIM 09:00") == "OK 0"
    expect ask("WINDOWS") == listing(["window 04:00 05:00"])
  })
}

test "two holds that meet don't keep the append between them" {
  with_five_hours(() => {
    for hold in ["before 01:00 02:00", "after 02:00 03:00"] { expect ask("HOLD {hold}") == "OK" }
    expect ask("TRIM 09:00") == "OK 10"
    expect ask("READ 1 5 8") == "ERR trimmed"
    expect ask("WINDOWS") == listing(["window 00:00 03:00", "window 04:00 05:00"])
  })
}

// A hold may also land between a trim and its sweep, which then has to leave the append.
test "a period that's held during a trim is either refused or kept" {
  with_five_hours(() => {
    sign_in("second desk", "ana")
    (held, _) = simulate(only: [], () => {
      tasks.all(() => send("second desk", "HOLD audit 02:00 03:00"), () => ask("TRIM 09:00"))
    })

    plan = listing([mid_line, "target 1 8"])
    outcome = (held, ask("PLAN 02:30"))
    expect outcome == ("OK", plan) or outcome == ("ERR trimmed", "ERR trimmed")
  })
}
