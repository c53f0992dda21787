// PRUNE, and what it has to spare.
import tasks
import server/scenarios
import ../main {
  ask, base_line, cut_power_and_restart, fail_over_to, kill_and_restart, listing, mid_line,
  new_line, reconnect, send, sign_in, with_five_hours, with_server,
}

with scenarios

// ## The count, and the order of age

test "a prune takes out the older backups, and leaves the log" {
  with_server(() => { expect ask("PRUNE 1") == "OK 0" })
  with_five_hours(() => {
    expect ask("PRUNE 2") == listing([base_line])
    expect ask("PRUNE 2") == "OK 0"
    expect ask("BACKUPS") == listing([mid_line, new_line])
    expect ask("PLAN 01:30") == "ERR no-backup"
    expect ask("WINDOWS") == listing(["window 02:00 05:00"])
    expect ask("READ 1 0 4") == "OK 4\nabcd"
  })
}

test "a prune survives a restart, and frees its names" {
  with_five_hours(() => {
    expect ask("PRUNE 1") == listing([base_line, mid_line])
    kill_and_restart()
    expect ask("BACKUPS") == listing([new_line])
    expect ask("FORGET mid") == "ERR missing"
    expect ask("BACKUP mid 1 12 12") == "OK"
    expect ask("PRUNE 1") == listing(["backup mid 1 12 12"])
  })
}

test "on one timeline, a backup's age goes by its end, then its start, then its name" {
  with_five_hours(() => {
    for backup in ["slow 1 2 16", "copy 1 16 16"] { expect ask("BACKUP {backup}") == "OK" }
    expect ask("PRUNE 1")
      == listing([base_line, mid_line, "backup slow 1 2 16", "backup copy 1 16 16"])

    for name in ["~", "new-9", "new-10", "Z"] { expect ask("BACKUP {name} 1 16 16") == "OK" }
    by_name = ask("BACKUPS")
    expect ask("PRUNE 1").lines()[1..] == by_name.lines()[1..5]
  })
}

test "a backup on a later timeline is newer, wherever it ends" {
  with_five_hours(() => {
    fail_over_to("recife")
    expect send("recife", "BACKUP after 2 8 8") == "OK"
    expect ask("PRUNE 2") == listing([base_line, mid_line])
    expect ask("PRUNE 1") == listing([new_line])
    expect ask("PLAN 07:00") == listing(["backup after 2 8 8", "target 2 8"])
  })
}

test "a backup counts even if its log has been trimmed" {
  with_five_hours(() => {
    expect ask("TRIM 09:00") == "OK 16"
    for count in [3, 10_000] { expect ask("PRUNE {count}") == "OK 0" }
    expect ask("PRUNE 2") == listing([base_line])
  })
}

test "a prune comes from a technician, with a count from 1 to 10,000" {
  with_five_hours(() => {
    expect send("rio", "PRUNE 1") == "ERR forbidden"
    for request in ["PRUNE", "PRUNE 0", "PRUNE -1", "PRUNE 10001", "PRUNE 1 2"] {
      expect ask(request) == "ERR bad"
      reconnect()
    }

    expect ask("BACKUPS") == listing([base_line, mid_line, new_line])
  })
}

// ## What protected points and holds keep

test "a prune leaves a protected point's backup, even if another would do" {
  with_five_hours(() => {
    plan = listing([base_line, "piece 1 0 4", "target 1 4"])
    expect ask("PROTECT hearing 01:30") == plan
    expect ask("BACKUP nearer 1 4 4") == "OK"
    expect ask("PRUNE 3") == "OK 0"
    expect ask("PRUNE 1") == listing(["backup nearer 1 4 4", mid_line])
    expect ask("BACKUPS") == listing([base_line, new_line])
    expect ask("PLAN 01:30") == plan
    expect ask("RELEASE hearing") == "OK"
    expect ask("PRUNE 1") == listing([base_line])
  })
}

test "of two old backups that a hold could use, a prune leaves the newer" {
  with_five_hours(() => {
    expect ask("HOLD audit 02:30 03:30") == "OK"
    expect ask("PRUNE 1") == listing([base_line])
    expect ask("PRUNE 1") == "OK 0"
    expect ask("FORGET mid") == "ERR held audit"
    expect ask("LIFT audit") == "OK"
    expect ask("PRUNE 1") == listing([mid_line])
  })
}

test "a prune leaves no second backup for a hold, if an older one has to stay and will do" {
  request = each("PROTECT hearing 00:30", "HOLD early 00:30 00:45")
  with_five_hours(() => {
    expect ask(request).starts_with("OK")
    expect ask("HOLD audit 02:30 03:30") == "OK"
    expect ask("PRUNE 1") == listing([mid_line])
    expect ask("PLAN 02:30") == listing([base_line, "piece 1 0 8", "target 1 8"])
  })
}

test "a backup at the very start of a later timeline will do for a hold on its parent" {
  with_five_hours(() => {
    expect ask("HOLD audit 02:30 03:30") == "OK"
    expect send("recife", "PROMOTE 2 1 6 06:00") == "OK"
    expect send("recife", "BACKUP fork 2 6 6") == "OK"
    expect ask("PRUNE 1") == listing([base_line, mid_line, new_line])
    expect ask("PLAN 02:30") == listing(["backup fork 2 6 6", "piece 1 6 8", "target 1 8"])
  })
}

test "a newer backup won't do for a hold if some of its own log has been trimmed" {
  with_five_hours(() => {
    expect ask("HOLD audit 03:00 04:00") == "OK"
    expect ask("TRIM 09:00") == "OK 11"
    expect ask("BACKUP slow 1 7 12") == "OK"
    expect ask("PRUNE 1") == listing([base_line, "backup slow 1 7 12"])
  })
}

// ## What the primary and the standbys keep

test "a prune leaves the new primary's only backup, though an abandoned branch has newer ones" {
  with_five_hours(() => {
    fail_over_to("recife")
    expect ask("PRUNE 2") == "OK 0"
    expect ask("PRUNE 1") == listing([mid_line])
    expect ask("PLAN 07:00") == listing([base_line, "piece 1 0 6", "piece 2 6 8", "target 2 8"])
    expect ask("BACKUP after 2 8 8") == "OK"
    expect ask("PRUNE 1") == listing([base_line, new_line])
  })
}

test "a prune leaves the primary's last usable backup, though FORGET can take it" {
  with_five_hours(() => {
    expect ask("TRIM 09:00") == "OK 16"
    expect ask("BACKUP slow 1 12 20") == "OK"
    expect ask("PRUNE 1") == listing([base_line, mid_line])
    expect ask("PLAN 05:00") == listing([new_line, "piece 1 16 20", "target 1 20"])
    expect ask("FORGET new") == "OK"
  })
}

test "a prune leaves a standby's backup, so it can be restored once it's promoted" {
  with_five_hours(() => {
    expect send("natal", "STANDBY 1 6") == "OK"
    expect ask("HOLD week 04:00 -") == "OK"
    expect ask("TRIM 04:00") == "OK 0"
    expect ask("PRUNE 2") == "OK 0"
    expect ask("PRUNE 1") == listing([mid_line])
    fail_over_to("natal")
    expect ask("PLAN 07:00") == listing([base_line, "piece 1 0 6", "piece 2 6 8", "target 2 8"])
  })
}

test "a prune leaves a standby's backup for the place that it rewinds to, until it's dismissed" {
  with_five_hours(() => {
    expect send("natal", "STANDBY 1 10") == "OK"
    fail_over_to("recife")
    expect send("recife", "BACKUP after 2 8 8") == "OK"
    expect ask("PRUNE 1") == listing([mid_line, new_line])
    expect ask("PLAN 1 10") == listing([base_line, "piece 1 0 10", "target 1 10"])
    expect ask("DISMISS natal") == "OK"
    expect ask("PRUNE 1") == listing([base_line])
  })
}

test "to a prune, a report past its timeline's end counts as that end" {
  with_five_hours(() => {
    expect ask("TRIM 09:00") == "OK 16"
    expect send("natal", "STANDBY 1 30") == "OK"
    fail_over_to("recife")
    expect send("recife", "BACKUP after 2 8 8") == "OK"

    // natal passes position 8 as it rewinds, and `mid` restores that with no log.
    expect ask("PRUNE 1") == listing([base_line])
    expect ask("PLAN 1 20") == listing([new_line, "piece 1 16 20", "target 1 20"])
  })
}

test "a standby's report keeps a backup from a prune, but not from FORGET" {
  with_five_hours(() => {
    expect send("natal", "STANDBY 1 2") == "OK"
    expect ask("PRUNE 1") == listing([mid_line])
    expect ask("FORGET base") == "OK"
    expect ask("TRIM 09:00") == "OK 0"
  })
}

test "a failover after a prune can send a standby back to a position whose backup has gone" {
  with_five_hours(() => {
    expect send("natal", "STANDBY 1 10") == "OK"
    expect ask("PRUNE 1") == listing([base_line])
    fail_over_to("recife")
    expect ask("REWIND 1 10") == listing(["keep 6", "piece 2 6 8"])
    expect ask("PLAN 1 6") == "ERR no-backup"
    expect ask("PRUNE 1") == "OK 0"
  })
}

// ## Repeats, races and failures

test "a repeated BACKUP puts a pruned label back" {
  with_five_hours(() => {
    expect ask("PRUNE 1") == listing([base_line, mid_line])
    expect ask("PLAN 02:30") == "ERR no-backup"
    expect send("rio", "BACKUP mid 1 8 8") == "OK"
    expect ask("PROTECT p 02:30") == listing([mid_line, "target 1 8"])
  })
}

test "a moment that's protected or held during a prune is either refused or keeps its backup" {
  request = each("PROTECT hearing 02:30", "HOLD audit 02:30 03:30")
  with_five_hours(() => {
    sign_in("second desk", "ana")
    (reply, pruned) = simulate(only: [], () => {
      tasks.all(() => send("second desk", request), () => ask("PRUNE 1"))
    })

    if reply.starts_with("OK") {
      expect pruned == listing([base_line])
      expect ask("PLAN 02:30") == listing([mid_line, "target 1 8"])
    } else {
      expect reply == "ERR no-backup" and pruned == listing([base_line, mid_line])
    }
  })
}

test "of two prunes at once, only one lists each backup" {
  with_five_hours(() => {
    sign_in("second desk", "ana")
    replies = simulate(only: [], () => {
      tasks.map(["ana", "second desk"], desk => send(desk, "PRUNE 1"))
    })

    expect replies.sorted() == ["OK 0", listing([base_line, mid_line])]
  })
}

test "whatever fails, a prune happens wholly or not at all, and wholly if it's answered" {
  with_five_hours(() => {
    reply = simulate(() => ask("PRUNE 1"))

    cut_power_and_restart()
    listed = ask("BACKUPS")
    expect listed == listing([new_line])
      or (listed == listing([base_line, mid_line, new_line]) and not reply.starts_with("OK"))
  })
}
