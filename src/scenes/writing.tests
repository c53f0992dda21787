// PROMOTE, APPEND, READ and REWIND.
import tasks
import server/scenarios { move_clock, set_disk_fault, wait, write_bytes }
import ../main {
  append, ask, base_line, cut_power_and_restart, dated, listing, reconnect, send, sign_in,
  with_five_hours, with_server, with_three_backups,
}

with scenarios

// ## Promotions

test "a promotion names the next timeline, and a place that its parent has reached" {
  with_server(() => {
    expect send("rio", "PROMOTE 2 - 100 12:00") == "ERR stale 0"
    expect send("rio", "PROMOTE 1 1 100 12:00") == "ERR missing"
    expect send("rio", "PROMOTE 1 - 100 12:00") == "OK"
    expect send("recife", "PROMOTE 2 - 100 12:00") == "ERR missing"
    expect send("recife", "PROMOTE 2 1 99 12:00") == "ERR range 100 100"
    expect send("recife", "PROMOTE 2 1 101 12:00") == "ERR range 100 100"
    expect send("recife", "PROMOTE 2 1 100 12:00") == "OK"

    cut_power_and_restart()
    expect ask("TIMELINES")
      == listing(["1 - 100 100 12:00 12:00 rio", "2 1 100 100 12:00 12:00 recife"])
  })
}

test "a promotion can be repeated by its own server, until that's deposed" {
  with_server(() => {
    expect send("rio", "PROMOTE 1 - 0 12:00") == "OK"
    expect send("rio", "PROMOTE 1 - 0 12:00") == "OK"
    expect send("rio", "PROMOTE 1 - 7 12:00") == "ERR stale 1"
    expect send("recife", "PROMOTE 1 - 0 12:00") == "ERR stale 1"
    expect send("recife", "PROMOTE 2 1 0 12:00") == "OK"
    expect send("rio", "PROMOTE 1 - 0 12:00") == "ERR stale 2"
  })
}

test "of two servers that are promoted at once, one wins" {
  with_server(() => {
    replies = simulate(only: [], () => {
      tasks.map(["rio", "recife"], server => send(server, "PROMOTE 1 - 0 12:00"))
    })

    expect replies.sorted() == ["ERR stale 1", "OK"]
  })
}

test "a primary that's ahead of the follower can send the rest at its own times" {
  with_three_backups(() => {
    expect send("recife", "PROMOTE 2 1 10 05:00") == "ERR range 0 8"
    expect send("recife", "PROMOTE 2 1 8 02:00") == "OK"
    expect append("recife", "2 8", "ij", "03:00") == "OK 10"
    expect append("recife", "2 10", "kl", "06:00") == "OK 12"
    expect ask("PROTECT hearing 04:00")
      == listing(["backup new 1 8 8", "piece 2 8 10", "target 2 10"])
  })
}

// ## The log

test "acknowledged bytes survive a power failure, even on an abandoned branch" {
  with_server(() => {
    expect send("rio", "PROMOTE 1 - 0 12:00") == "OK"
    expect append("rio", "1 0", "abc") == "OK 3"
    expect append("rio", "1 3", "def") == "OK 6"
    expect send("recife", "PROMOTE 2 1 4 12:00") == "OK"
    expect append("recife", "2 4", "X\nZ") == "OK 7"

    cut_power_and_restart()
    expect append("rio", "1 6", "g") == "ERR deposed 2"
    expect append("rio", "1 3", "def") == "ERR deposed 2"
    expect append("rio", "2 7", "g") == "ERR deposed 2"
    expect ask("READ 1 0 6") == "OK 6\nabcdef"
    expect ask("READ 1 2 5") == "OK 3\ncde"
    expect ask("READ 2 4 7") == "OK 3\nX\nZ"
    expect ask("READ 2 3 7") == "ERR range 4 7"
    expect ask("READ 2 4 8") == "ERR range 4 7"
    expect ask("READ 3 0 1") == "ERR missing"
  })
}

test "an append can be repeated, but can't overwrite or skip bytes" {
  with_server(() => {
    expect send("rio", "PROMOTE 1 - 0 12:00") == "OK"
    expect append("rio", "1 0", "abc") == "OK 3"
    expect append("rio", "1 3", "de") == "OK 5"
    expect append("rio", "1 0", "abc") == "OK 3"
    expect append("rio", "1 0", "abX") == "ERR expected 5"
    expect append("rio", "1 4", "ef") == "ERR expected 5"
    expect append("rio", "1 6", "g") == "ERR expected 5"
    expect send("rio", "PROMOTE 1 - 0 12:00") == "OK"
    expect send("rio", "READ 1 0 5") == "OK 5\nabcde"
  })
}

test "an append that's cut off, or can't be saved, leaves nothing behind" {
  with_server(() => {
    expect send("rio", "PROMOTE 1 - 0 12:00") == "OK"
    expect send("rio", "APPEND 1 0 12:00 5", "ab") == ""
    reconnect()

    set_disk_fault(:full)
    expect append("rio", "1 0", "abc") == "ERR down"
    expect ask("READ 1 0 1") == "ERR range 0 0"

    set_disk_fault(:ok)
    wait(10s)
    reconnect()
    expect append("rio", "1 0", "xyz") == "OK 3"
  })
}

test "a repeat isn't acknowledged while the first try is still being saved" {
  with_server(() => {
    expect send("rio", "PROMOTE 1 - 0 12:00") == "OK"
    sign_in("retry", "rio")
    set_disk_fault(:slow(3s))
    for connection in ["rio", "retry"] {
      expect write_bytes(connection, dated("APPEND 1 0 12:00 3") + "\nabc", 500ms).bytes() == ""
    }

    expect write_bytes("retry", "", 20s).bytes() == "OK 3\n"
  })
}

test "the log can reach the last position, but not pass it" {
  with_server(() => {
    last = 1 << 62
    expect send("rio", "PROMOTE 1 - {last - 1} 12:00") == "OK"
    expect append("rio", "1 {last - 1}", "ab") == "ERR full"
    expect append("rio", "1 {last - 1}", "a") == "OK {last}"
    expect send("rio", "READ 1 {last - 1} {last}") == "OK 1\na"
  })
}

test "an append that races with a failover is either kept or refused" {
  with_server(() => {
    expect send("rio", "PROMOTE 1 - 0 12:00") == "OK"
    (appended, promoted) = simulate(only: [], () => {
      tasks.all(() => append("rio", "1 0", "abc"), () => send("recife", "PROMOTE 2 1 0 12:00"))
    })

    expect promoted == "OK"
    expect (appended, ask("READ 1 0 3")) is ("OK 3", "OK 3\nabc")
      | ("ERR deposed 2", "ERR range 0 0")
  })
}

test "whatever fails, an acknowledged append or promotion is kept" {
  with_server(() => {
    expect send("rio", "PROMOTE 1 - 0 12:00") == "OK"
    expect append("rio", "1 0", "abc") == "OK 3"
    (appended, promoted) =
      simulate(() => (append("rio", "1 3", "def"), send("recife", "PROMOTE 2 1 2 12:00")))

    cut_power_and_restart()
    expect ask("READ 1 0 3") == "OK 3\nabc"
    tail = ask("READ 1 3 6")
    expect tail == "OK 3\ndef" or (tail == "ERR range 0 3" and appended != "OK 6")
    if promoted == "OK" { expect append("rio", "1 3", "def") == "ERR deposed 2" }
  })
}

test "a returning server is told what to keep, and what it missed" {
  with_server(() => {
    expect send("rio", "REWIND 1 0") == "ERR missing"
    expect send("rio", "PROMOTE 1 - 0 12:00") == "OK"
    expect append("rio", "1 0", "abcdef") == "OK 6"
    expect send("recife", "PROMOTE 2 1 4 12:00") == "OK"
    expect append("recife", "2 4", "XYZ") == "OK 7"
    expect send("rio", "REWIND 1 9") == listing(["keep 4", "piece 2 4 7"])
  })
}

// ## Times

test "a primary's time can't go back, or run far ahead" {
  with_server(() => {
    expect send("rio", "PROMOTE 1 - 0 2062-05-04T12:00:00Z").starts_with("ERR future")
    expect send("rio", "PROMOTE 1 - 0 12:00") == "OK"
    expect append("rio", "1 0", "a", "2062-05-04T12:00:00Z").starts_with("ERR future")
    expect append("rio", "1 0", "a", "11:00") == dated("ERR backdated 12:00")
    expect send("recife", "PROMOTE 2 1 0 11:00") == dated("ERR backdated 12:00")

    // It can still write if the follower's clock is set back.
    move_clock(-24h * 1000)
    expect append("rio", "1 0", "a", "12:00") == "OK 1"
  })
}

test "a time is cut to whole microseconds, and a leap second is the second after it" {
  with_five_hours(() => {
    expect ask("PLAN 2026-05-04T00:59:59.9999999Z") == listing([base_line, "target 1 0"])
    expect append("rio", "1 20", "uv", "2026-06-30T23:59:60Z") == "OK 22"
    expect ask("WINDOWS") == listing(["window 00:00 2026-07-01T00:00:00.000Z"])
  })
}
