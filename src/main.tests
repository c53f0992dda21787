// These tests run the real main on a simulated network, disk and clock. Each client has a
// connection of its own name. The servers are rio, recife and natal, and ana is a technician.
import tasks
import time
import server/scenarios {
  close, kill, move_clock, power_loss, set_disk_fault, start, wait, write_bytes,
}

with scenarios

// ## Starting and restarting

const clients: List<Text> = ["rio", "recife", "natal", "ana"]

const server_tokens =
  "rio:rio-0123456789abcdef,recife:recife-0123456789abcdef,natal:natal-0123456789abcdef"

fn with_server(scenario: fn()) {
  scenarios.run(
    main,
    settings: [
      "--listen",
      "127.0.0.1:8090",
      "SERVER_TOKENS={server_tokens}",
      "TECHNICIAN_TOKENS=ana:ana-0123456789abcdef",
    ],
    () => {
      for client in clients { sign_in(client, client) }
      scenario()
    },
  )
}

fn sign_in(connection: Str, client: Str) {
  role = if client == "ana" { "technician" } else { "server" }
  expect send(connection, "AUTH {role} {client}-0123456789abcdef") == "OK"
}

fn reconnect() {
  for client in clients {
    close(client)
    sign_in(client, client)
  }
}

fn cut_power_and_restart() {
  power_loss()
  start([])
  reconnect()
}

fn kill_and_restart() {
  kill()
  start([])
  reconnect()
}

// ## Requests and replies

// Writes out each word that's a time of day, such as "10:00", as that time on 4 May 2026.
fn dated(line: Str) -> Text {
  line.words()
    .map(word => {
      if word.size == 5 and word[2] == ':' { "2026-05-04T{word}:00.000Z" } else { "{word}" }
    })
    .join(" ")
}

// Returns the reply, which is empty if there wasn't one. The request may have times of day.
fn send(connection: Str, request: Str, body: Str = "") -> Text {
  write_bytes(connection, "{dated(request)}\n{body}", 10s).bytes().utf8_lossy().trim_end()
}

fn ask(request: Str) -> Text { send("ana", request) }

fn append(server: Str, at: Str, bytes: Str, written: Str = "12:00") -> Text {
  send(server, "APPEND {at} {written} {bytes.size}", bytes)
}

fn listing(lines: [Text]) -> Text {
  "OK {lines.size}" + lines.map(line => "\n{dated(line)}").join("")
}

// ## Starting histories

// The log is "abcdef", written two bytes an hour, with backups at positions 0 and 4.
fn with_two_backups(scenario: fn()) {
  with_server(() => {
    expect send("rio", "PROMOTE 1 - 0 12:00") == "OK"
    expect append("rio", "1 0", "ab", "13:00") == "OK 2"
    expect append("rio", "1 2", "cd", "14:00") == "OK 4"
    expect append("rio", "1 4", "ef", "15:00") == "OK 6"
    expect send("rio", "BACKUP old 1 0 0") == "OK"
    expect send("rio", "BACKUP new 1 4 4") == "OK"
    scenario()
  })
}

// The log is "abcdefgh", with backups at positions 0, 4 and 8.
fn with_three_backups(scenario: fn()) {
  with_server(() => {
    expect send("rio", "PROMOTE 1 - 0 00:00") == "OK"
    expect send("rio", "BACKUP base 1 0 0") == "OK"
    expect append("rio", "1 0", "abcd", "01:00") == "OK 4"
    expect send("rio", "BACKUP mid 1 4 4") == "OK"
    expect append("rio", "1 4", "efgh", "02:00") == "OK 8"
    expect send("rio", "BACKUP new 1 8 8") == "OK"
    scenario()
  })
}

// rio appends four bytes on each hour from 01:00 to 05:00, with backups at positions 0, 8 and 16.
fn with_five_hours(scenario: fn()) {
  with_server(() => {
    expect send("rio", "PROMOTE 1 - 0 00:00") == "OK"
    for index, bytes in ["abcd", "efgh", "ijkl", "mnop", "qrst"] {
      expect append("rio", "1 {4 * index}", bytes, "0{index + 1}:00") == "OK {4 * index + 4}"
    }

    for backup in ["base 1 0 0", "mid 1 8 8", "new 1 16 16"] {
      expect send("rio", "BACKUP {backup}") == "OK"
    }

    scenario()
  })
}

// Its backups, as a listing has them.
const base_line = "backup base 1 0 0"
const mid_line = "backup mid 1 8 8"
const new_line = "backup new 1 16 16"

// Goes on from those five hours. Timeline 2 leaves rio's at position 6, so only `base` leads to it.
fn fail_over_to(server: Str) {
  expect send(server, "PROMOTE 2 1 6 06:00") == "OK"
  expect append(server, "2 6", "XY", "07:00") == "OK 8"
}

// ## Connections

test "a client has to sign in first, with a token for its role" {
  with_server(() => {
    for line in ["TIMELINES", "AUTH server guess", "AUTH server ana-0123456789abcdef"] {
      reply = write_bytes(line, "{line}\n{dated("PROMOTE 1 - 0 12:00")}\n", 1s)
      expect reply.bytes() == "ERR denied\n"
      expect reply.is_closed()
    }

    expect ask("TIMELINES") == "OK 0"
  })
}

test "each role is kept to its own commands" {
  with_server(() => {
    expect ask("PROMOTE 1 - 0 12:00") == "ERR forbidden"
    expect append("ana", "1 0", "x") == "ERR forbidden"
    for request in ["FORGET monday", "PROTECT audit 1 0", "RELEASE audit", "TRIM 12:00"] {
      expect send("rio", request) == "ERR forbidden"
    }
  })
}

test "a bad line closes the connection, and the lines after it aren't run" {
  with_server(() => {
    reply = write_bytes("rio", "HELLO\n{dated("PROMOTE 1 - 0 12:00")}\n", 1s)
    expect reply.bytes() == "ERR bad\n"
    expect reply.is_closed()
    expect ask("TIMELINES") == "OK 0"
  })
}

test "a line may be padded with spaces, but one that's too long closes the connection" {
  with_five_hours(() => {
    expect write_bytes("ana", "HOLDS{" ".repeat(1_000)}\n", 1s).bytes() == "OK 0\n"
    reply = write_bytes("ana", "HOLDS{" ".repeat(1_100)}\n", 1s)
    expect reply.bytes() == "ERR bad\n"
    expect reply.is_closed()
  })
}

test "requests can be sent together, and an append's bytes are never taken for one" {
  with_five_hours(() => {
    first = dated("APPEND 1 20 06:00 6") + "\nHOLDS\n"
    second = dated("APPEND 1 26 07:00 2") + "\nuv"
    reply = write_bytes("rio", "{first}{second}READ 1 18 28\n", 10s)
    expect reply.bytes() == "OK 26\nOK 28\nOK 10\nstHOLDS\nuv"
  })
}

test "a line feed after an append's bytes is a bad line, but the append is kept" {
  with_five_hours(() => {
    reply = write_bytes("rio", dated("APPEND 1 20 06:00 2") + "\nuv\n", 10s)
    expect reply.bytes() == "OK 22\nERR bad\n"
    expect reply.is_closed()
    expect ask("READ 1 20 22") == "OK 2\nuv"
  })
}

// ## Promotions

test "a promotion names the next timeline, and a place that its parent has reached" {
  with_server(() => {
    expect send("rio", "PROMOTE 2 - 100 12:00") == "ERR stale 0"
    expect send("rio", "PROMOTE 1 1 100 12:00") == "ERR missing"
    expect send("rio", "PROMOTE 1 - 100 12:00") == "OK"
    expect send("recife", "PROMOTE 2 - 100 12:00") == "ERR missing"
    expect send("recife", "PROMOTE 2 1 99 12:00") == "ERR range 100 100"
    expect send("recife", "PROMOTE 2 1 101 12:00") == "ERR range 100 100"
    expect send("recife", "PROMOTE 2 1 100 12:00") == "OK"

    cut_power_and_restart()
    expect ask("TIMELINES")
      == listing(["1 - 100 100 12:00 12:00 rio", "2 1 100 100 12:00 12:00 recife"])
  })
}

test "a promotion can be repeated by its own server, until that's deposed" {
  with_server(() => {
    expect send("rio", "PROMOTE 1 - 0 12:00") == "OK"
    expect send("rio", "PROMOTE 1 - 0 12:00") == "OK"
    expect send("rio", "PROMOTE 1 - 7 12:00") == "ERR stale 1"
    expect send("recife", "PROMOTE 1 - 0 12:00") == "ERR stale 1"
    expect send("recife", "PROMOTE 2 1 0 12:00") == "OK"
    expect send("rio", "PROMOTE 1 - 0 12:00") == "ERR stale 2"
  })
}

test "of two servers that are promoted at once, one wins" {
  with_server(() => {
    replies = simulate(only: [], () => {
      tasks.map(["rio", "recife"], server => send(server, "PROMOTE 1 - 0 12:00"))
    })

    expect replies.sorted() == ["ERR stale 1", "OK"]
  })
}

// ## The log

test "acknowledged bytes survive a power failure, even on an abandoned branch" {
  with_server(() => {
    expect send("rio", "PROMOTE 1 - 0 12:00") == "OK"
    expect append("rio", "1 0", "abc") == "OK 3"
    expect append("rio", "1 3", "def") == "OK 6"
    expect send("recife", "PROMOTE 2 1 4 12:00") == "OK"
    expect append("recife", "2 4", "X\nZ") == "OK 7"

    cut_power_and_restart()
    expect append("rio", "1 6", "g") == "ERR deposed 2"
    expect append("rio", "1 3", "def") == "ERR deposed 2"
    expect append("rio", "2 7", "g") == "ERR deposed 2"
    expect ask("READ 1 0 6") == "OK 6\nabcdef"
    expect ask("READ 1 2 5") == "OK 3\ncde"
    expect ask("READ 2 4 7") == "OK 3\nX\nZ"
    expect ask("READ 2 3 7") == "ERR range 4 7"
    expect ask("READ 2 4 8") == "ERR range 4 7"
    expect ask("READ 3 0 1") == "ERR missing"
  })
}

test "an append can be repeated, but can't overwrite or skip bytes" {
  with_server(() => {
    expect send("rio", "PROMOTE 1 - 0 12:00") == "OK"
    expect append("rio", "1 0", "abc") == "OK 3"
    expect append("rio", "1 3", "de") == "OK 5"
    expect append("rio", "1 0", "abc") == "OK 3"
    expect append("rio", "1 0", "abX") == "ERR expected 5"
    expect append("rio", "1 4", "ef") == "ERR expected 5"
    expect append("rio", "1 6", "g") == "ERR expected 5"
    expect send("rio", "PROMOTE 1 - 0 12:00") == "OK"
    expect send("rio", "READ 1 0 5") == "OK 5\nabcde"
  })
}

test "an append that's cut off, or can't be saved, leaves nothing behind" {
  with_server(() => {
    expect send("rio", "PROMOTE 1 - 0 12:00") == "OK"
    expect send("rio", "APPEND 1 0 12:00 5", "ab") == ""
    reconnect()

    set_disk_fault(:full)
    expect append("rio", "1 0", "abc") == "ERR down"
    expect ask("READ 1 0 1") == "ERR range 0 0"

    set_disk_fault(:ok)
    wait(10s)
    reconnect()
    expect append("rio", "1 0", "xyz") == "OK 3"
  })
}

test "a repeat isn't acknowledged while the first try is still being saved" {
  with_server(() => {
    expect send("rio", "PROMOTE 1 - 0 12:00") == "OK"
    sign_in("retry", "rio")
    set_disk_fault(:slow(3s))
    for connection in ["rio", "retry"] {
      expect write_bytes(connection, dated("APPEND 1 0 12:00 3") + "\nabc", 500ms).bytes() == ""
    }

    expect write_bytes("retry", "", 20s).bytes() == "OK 3\n"
  })
}

test "the log can reach the last position, but not pass it" {
  with_server(() => {
    last = 1 << 62
    expect send("rio", "PROMOTE 1 - {last - 1} 12:00") == "OK"
    expect append("rio", "1 {last - 1}", "ab") == "ERR full"
    expect append("rio", "1 {last - 1}", "a") == "OK {last}"
    expect send("rio", "READ 1 {last - 1} {last}") == "OK 1\na"
  })
}

test "an append that races with a failover is either kept or refused" {
  with_server(() => {
    expect send("rio", "PROMOTE 1 - 0 12:00") == "OK"
    (appended, promoted) = simulate(only: [], () => {
      tasks.all(() => append("rio", "1 0", "abc"), () => send("recife", "PROMOTE 2 1 0 12:00"))
    })

    expect promoted == "OK"
    expect (appended, ask("READ 1 0 3")) is ("OK 3", "OK 3\nabc")
      | ("ERR deposed 2", "ERR range 0 0")
  })
}

test "whatever fails, an acknowledged append or promotion is kept" {
  with_server(() => {
    expect send("rio", "PROMOTE 1 - 0 12:00") == "OK"
    expect append("rio", "1 0", "abc") == "OK 3"
    (appended, promoted) =
      simulate(() => (append("rio", "1 3", "def"), send("recife", "PROMOTE 2 1 2 12:00")))

    cut_power_and_restart()
    expect ask("READ 1 0 3") == "OK 3\nabc"
    tail = ask("READ 1 3 6")
    expect tail == "OK 3\ndef" or (tail == "ERR range 0 3" and appended != "OK 6")
    if promoted == "OK" { expect append("rio", "1 3", "def") == "ERR deposed 2" }
  })
}

test "a returning server is told what to keep, and what it missed" {
  with_server(() => {
    expect send("rio", "REWIND 1 0") == "ERR missing"
    expect send("rio", "PROMOTE 1 - 0 12:00") == "OK"
    expect append("rio", "1 0", "abcdef") == "OK 6"
    expect send("recife", "PROMOTE 2 1 4 12:00") == "OK"
    expect append("recife", "2 4", "XYZ") == "OK 7"
    expect send("rio", "REWIND 1 9") == listing(["keep 4", "piece 2 4 7"])
  })
}

// ## Restores

test "a plan skips a newer backup that's on an abandoned branch" {
  with_server(() => {
    expect send("rio", "PROMOTE 1 - 1 12:00") == "OK"
    expect append("rio", "1 1", "bcdef") == "OK 6"
    expect send("rio", "BACKUP monday 1 1 2") == "OK"
    expect send("rio", "BACKUP monday 1 1 2") == "OK"
    expect send("rio", "BACKUP monday 1 1 3") == "ERR exists"
    expect send("rio", "BACKUP tuesday 1 0 2") == "ERR range 1 2"
    expect send("rio", "BACKUP tuesday 1 5 7") == "ERR range 1 6"
    expect send("rio", "BACKUP tuesday 1 5 5") == "OK"
    expect send("recife", "PROMOTE 2 1 4 12:00") == "OK"
    expect append("recife", "2 4", "XYZ") == "OK 7"

    cut_power_and_restart()
    expect ask("PLAN 2 6")
      == listing(["backup monday 1 1 2", "piece 1 1 4", "piece 2 4 6", "target 2 6"])
    expect ask("PLAN 1 6") == listing(["backup tuesday 1 5 5", "piece 1 5 6", "target 1 6"])

    expect ask("FORGET monday") == "OK"
    expect ask("FORGET monday") == "ERR missing"
    expect ask("BACKUPS") == listing(["backup tuesday 1 5 5"])
    expect ask("PLAN 2 6") == "ERR no-backup"
  })
}

test "a restore to a moment goes to the branch that was in use then" {
  with_server(() => {
    expect send("rio", "PROMOTE 1 - 0 12:00") == "OK"
    expect send("rio", "BACKUP base 1 0 0") == "OK"
    expect append("rio", "1 0", "ab", "13:00") == "OK 2"
    expect append("rio", "1 2", "c", "13:00") == "OK 3"
    expect append("rio", "1 3", "def", "14:00") == "OK 6"
    expect send("recife", "PROMOTE 2 1 4 15:00") == "OK"
    expect append("recife", "2 4", "XYZ", "16:00") == "OK 7"

    cut_power_and_restart()
    expect ask("PLAN 2026-05-04T11:59:59Z") == "ERR missing"
    expect ask("PLAN 2026-05-04T12:59:59.999999Z").ends_with("target 1 0")
    expect ask("PLAN 13:00").ends_with("target 1 3")
    expect ask("PLAN 2026-05-04T11:30:00-03:00").ends_with("target 1 6")
    expect ask("PLAN 15:00").ends_with("target 2 4")
    expect ask("PLAN 2026-06-01T00:00:00Z").ends_with("target 2 7")
    expect ask("PLAN 2062-06-01T00:00:00Z").starts_with("ERR future 2027-")
  })
}

test "a primary's time can't go back, or run far ahead" {
  with_server(() => {
    expect send("rio", "PROMOTE 1 - 0 2062-05-04T12:00:00Z").starts_with("ERR future")
    expect send("rio", "PROMOTE 1 - 0 12:00") == "OK"
    expect append("rio", "1 0", "a", "2062-05-04T12:00:00Z").starts_with("ERR future")
    expect append("rio", "1 0", "a", "11:00") == dated("ERR backdated 12:00")
    expect send("recife", "PROMOTE 2 1 0 11:00") == dated("ERR backdated 12:00")

    // It can still write if the follower's clock is set back.
    move_clock(-24h * 1000)
    expect append("rio", "1 0", "a", "12:00") == "OK 1"
  })
}

test "a time is cut to whole microseconds, and a leap second is the second after it" {
  with_five_hours(() => {
    expect ask("PLAN 2026-05-04T00:59:59.9999999Z") == listing([base_line, "target 1 0"])
    expect append("rio", "1 20", "uv", "2026-06-30T23:59:60Z") == "OK 22"
    expect ask("WINDOWS") == listing(["window 00:00 2026-07-01T00:00:00.000Z"])
  })
}

// ## Protecting and trimming

const audit_plan: Text = listing(["backup old 1 0 0", "piece 1 0 1", "target 1 1"])

test "a protected point keeps its plan and its backup until it's released" {
  with_two_backups(() => {
    expect ask("PROTECT audit 1 7") == "ERR range 0 6"
    expect ask("PROTECT audit 1 1") == audit_plan
    expect ask("BACKUP nearer 1 1 1") == "OK"
    expect ask("PROTECT audit 1 1") == audit_plan
    expect ask("PROTECT audit 14:00") == "ERR exists"

    cut_power_and_restart()
    expect ask("POINTS") == listing(["point audit 1 1"])
    expect ask("POINT audit") == audit_plan
    expect ask("FORGET old") == "ERR protected audit"
    expect ask("RELEASE audit") == "OK"
    expect ask("RELEASE audit") == "ERR missing"
    expect ask("POINT audit") == "ERR missing"
    expect ask("FORGET old") == "OK"
  })
}

test "a trim spares a protected point, and what leads to the cutoff" {
  with_two_backups(() => {
    expect ask("PROTECT audit 1 1") == audit_plan
    expect ask("TRIM 2062-05-04T15:00:00Z").starts_with("ERR future")
    expect ask("TRIM 2026-05-04T13:59:59Z") == "OK 0"
    expect ask("TRIM 15:00") == "OK 2"

    cut_power_and_restart()
    expect ask("PLAN 1 1") == audit_plan
    expect ask("READ 1 0 1") == "OK 1\na"
    expect ask("READ 1 4 6") == "OK 2\nef"
    for request in ["READ 1 0 6", "PLAN 1 3", "PROTECT late 1 3", "PLAN 13:30"] {
      expect ask(request) == "ERR trimmed"
    }

    expect ask("RELEASE audit") == "OK"
    expect ask("TRIM 15:00") == "OK 2"
    expect ask("READ 1 0 1") == "ERR trimmed"
  })
}

test "a trim spares the old log that a later timeline branched from" {
  with_two_backups(() => {
    expect send("recife", "PROMOTE 2 1 3 16:00") == "OK"
    expect ask("TRIM 15:00") == "OK 1"
    expect ask("READ 1 0 3") == "OK 3\nabc"
  })
}

test "a point that's protected during a trim is either refused or kept" {
  with_two_backups(() => {
    (protected, _) = simulate(only: [], () => {
      sign_in("second desk", "ana")
      tasks.all(() => send("second desk", "PROTECT audit 1 1"), () => ask("TRIM 15:00"))
    })

    outcome = (protected, ask("READ 1 0 1"))
    expect outcome == (audit_plan, "OK 1\na") or outcome == ("ERR trimmed", "ERR trimmed")
  })
}

test "whatever fails during a trim, what's needed is kept, and it can be run again" {
  with_two_backups(() => {
    expect ask("PROTECT audit 1 1") == audit_plan
    first = simulate(() => ask("TRIM 15:00"))

    cut_power_and_restart()
    second = ask("TRIM 15:00")
    expect second == "OK 0" or (second == "OK 2" and first != "OK 2")
    expect ask("READ 1 0 1") == "OK 1\na"
    expect ask("READ 1 2 4") == "ERR trimmed"
    expect ask("READ 1 4 6") == "OK 2\nef"
  })
}

// ## Protecting a moment while its log may still be on its way

fn plan_from_base(end: Int) -> Text {
  listing(["backup base 1 0 0", "piece 1 0 {end}", "target 1 {end}"])
}

test "a moment can be protected only once something later has been recorded" {
  with_server(() => {
    expect ask("PROTECT hearing 12:00") == "ERR missing"
    expect send("rio", "PROMOTE 1 - 0 09:00") == "OK"
    expect send("rio", "BACKUP base 1 0 0") == "OK"
    expect append("rio", "1 0", "abcd", "10:00") == "OK 4"
    expect ask("PROTECT hearing 12:00") == dated("ERR pending 10:00")
    expect ask("POINTS") == "OK 0"
    expect ask("PLAN 12:00") == plan_from_base(4)

    // An equal time isn't enough.
    expect append("rio", "1 4", "ef", "11:00") == "OK 6"
    expect ask("PROTECT early 11:00") == dated("ERR pending 11:00")
    expect ask("PROTECT early 10:59") == plan_from_base(4)
    expect ask("RELEASE early") == "OK"

    // A position doesn't have to wait.
    expect ask("PROTECT tip 1 6") == plan_from_base(6)
    expect ask("RELEASE tip") == "OK"

    expect append("rio", "1 6", "gh", "13:00") == "OK 8"
    expect ask("PROTECT hearing 12:00") == plan_from_base(6)
    expect ask("PROTECT hearing 12:00") == plan_from_base(6)

    // The log that came late outlasts a trim.
    expect send("rio", "BACKUP new 1 8 8") == "OK"
    expect ask("TRIM 14:00") == "OK 1"
    cut_power_and_restart()
    expect ask("PLAN 12:00") == plan_from_base(6)
    expect ask("POINT hearing") == plan_from_base(6)
    expect ask("READ 1 0 6") == "OK 6\nabcdef"

    // A promotion settles a moment too.
    expect ask("PROTECT close 13:30") == dated("ERR pending 13:00")
    expect send("recife", "PROMOTE 2 1 8 15:00") == "OK"
    expect ask("PROTECT close 13:30") == listing(["backup new 1 8 8", "target 1 8"])
    expect ask("PROTECT next 15:00") == dated("ERR pending 15:00")

    // The order of the refusals.
    expect ask("PROTECT hearing 16:00") == dated("ERR pending 15:00")
    expect ask("PROTECT next 08:00") == "ERR missing"
    expect ask("PROTECT next 2062-05-04T12:00:00Z").starts_with("ERR future 2027-")
    expect send("recife", "PROTECT next 16:00") == "ERR forbidden"
  })
}

test "a repeated or refused write settles nothing, and pending comes before no-backup" {
  with_server(() => {
    expect send("rio", "PROMOTE 1 - 0 09:00") == "OK"
    expect append("rio", "1 0", "abcd", "10:00") == "OK 4"
    expect append("rio", "1 0", "abcd", "13:00") == "OK 4"
    expect append("rio", "1 5", "f", "13:00") == "ERR expected 4"
    expect send("recife", "PROMOTE 2 1 5 13:00") == "ERR range 0 4"
    expect ask("PROTECT hearing 12:00") == dated("ERR pending 10:00")
    expect ask("PROTECT hearing 09:30") == "ERR no-backup"
  })
}

test "a moment that's protected as its log arrives is either refused or has all of it" {
  with_server(() => {
    expect send("rio", "PROMOTE 1 - 0 09:00") == "OK"
    expect send("rio", "BACKUP base 1 0 0") == "OK"
    (_, protected) = simulate(only: [], () => {
      tasks.all(
        () => {
          expect append("rio", "1 0", "ab", "12:00") == "OK 2"
          expect append("rio", "1 2", "cd", "13:00") == "OK 4"
        },
        () => [ask("PROTECT hearing 12:00"), ask("PROTECT hearing 12:00")],
      )
    })

    for reply in protected {
      expect [dated("ERR pending 09:00"), dated("ERR pending 12:00"), plan_from_base(2)].has(reply)
    }
  })
}

test "a protected moment is still found by its time if the next byte had already been trimmed" {
  with_two_backups(() => {
    expect send("rio", "BACKUP before 1 2 2") == "OK"
    expect send("rio", "BACKUP amid 1 3 3") == "OK"
    expect ask("FORGET new") == "OK"
    expect ask("TRIM 14:00") == "OK 3"

    plan = listing(["backup before 1 2 2", "target 1 2"])
    expect ask("PROTECT hearing 13:30") == plan
    expect send("rio", "BACKUP last 1 6 6") == "OK"
    expect ask("TRIM 15:00") == "OK 3"

    cut_power_and_restart()
    expect ask("PLAN 13:30") == plan
    expect ask("PROTECT hearing 13:30") == plan
    expect ask("READ 1 2 4") == "ERR trimmed"

    expect ask("RELEASE hearing") == "OK"
    expect ask("TRIM 15:00") == "OK 0"
    expect ask("PLAN 13:30") == "ERR trimmed"
  })
}

// ## Standbys

test "a report comes from a server, and names a place that REWIND would accept" {
  with_three_backups(() => {
    expect ask("STANDBY 1 2") == "ERR forbidden"
    expect send("natal", "DISMISS natal") == "ERR forbidden"
    expect send("natal", "STANDBY 2 0") == "ERR missing"
    expect send("recife", "PROMOTE 2 1 8 03:00") == "OK"
    expect send("natal", "STANDBY 2 4") == "ERR range 8 8"
    expect ask("STANDBYS") == "OK 0"
    expect ask("TRIM 09:00") == "OK 8"
  })
}

test "a report replaces the server's last one, unless it's refused" {
  with_three_backups(() => {
    expect ask("TRIM 09:00") == "OK 8"
    expect send("recife", "PROMOTE 2 1 8 10:00") == "OK"
    for place in ["1 20", "2 8", "1 8"] {
      expect send("natal", "STANDBY {place}") == "OK"
      expect send("natal", "STANDBY 1 7") == "ERR trimmed"
      expect send("rio", "STANDBYS") == listing(["standby natal {place}"])
    }
  })
}

test "whatever fails, an acknowledged report is kept" {
  with_three_backups(() => {
    expect send("natal", "STANDBY 1 6") == "OK"
    reply = simulate(() => send("natal", "STANDBY 1 2"))

    cut_power_and_restart()
    listed = ask("STANDBYS")
    expect listed == listing(["standby natal 1 2"])
      or (listed == listing(["standby natal 1 6"]) and reply != "OK")
  })
}

test "a report ends with its server's own promotion, but not with a repeat of that" {
  with_three_backups(() => {
    promotion = "PROMOTE 2 1 6 03:00"
    for server in ["natal", "recife"] { expect send(server, "STANDBY 1 6") == "OK" }
    expect send("natal", promotion) == "OK"
    expect send("recife", promotion) == "ERR stale 2"

    cut_power_and_restart()
    expect ask("STANDBYS") == listing(["standby recife 1 6"])
    expect send("natal", "STANDBY 2 6") == "OK"
    expect send("natal", promotion) == "OK"
    expect ask("STANDBYS") == listing(["standby natal 2 6", "standby recife 1 6"])
  })
}

test "a server is dismissed by its name as that's listed, even once it has no token" {
  with_three_backups(() => {
    longest = "%C3%A9".repeat(127) + "%25"
    power_loss()
    start([
      "SERVER_TOKENS={"é".repeat(127)}%:rio-0123456789abcdef,"
        + "são luís:recife-0123456789abcdef,santos:natal-0123456789abcdef",
    ])
    reconnect()
    for server in ["rio", "recife", "natal"] { expect send(server, "STANDBY 1 6") == "OK" }

    power_loss()
    start(["SERVER_TOKENS={server_tokens}"])
    reconnect()
    names: List<Text> = ["santos", "s%C3%A3o%20lu%C3%ADs", longest]
    expect ask("STANDBYS") == listing(names.map(name => "standby {name} 1 6"))
    for name in names { expect ask("DISMISS {name}") == "OK" }

    cut_power_and_restart()
    expect ask("STANDBYS") == "OK 0"
  })
}

// ## Trimming around standbys

test "a standby can catch up after a trim, or be promoted and restored" {
  with_three_backups(() => {
    expect send("natal", "STANDBY 1 6") == "OK"
    expect ask("TRIM 09:00") == "OK 4"
    expect ask("READ 1 6 8") == "OK 2\ngh"
    expect send("natal", "PROMOTE 2 1 6 10:00") == "OK"
    expect append("natal", "2 6", "XY", "11:00") == "OK 8"
    expect ask("PLAN 11:00")
      == listing(["backup mid 1 4 4", "piece 1 4 6", "piece 2 6 8", "target 2 8"])
    expect ask("STANDBYS") == "OK 0"
  })
}

test "a trim frees log as a standby moves on, even past the follower's end" {
  with_three_backups(() => {
    expect send("natal", "STANDBY 1 2") == "OK"
    kill_and_restart()
    expect ask("STANDBYS") == listing(["standby natal 1 2"])
    expect ask("TRIM 09:00") == "OK 0"
    for position in [6, 20] {
      expect send("natal", "STANDBY 1 {position}") == "OK"
      expect ask("TRIM 09:00") == "OK 4"
    }

    expect ask("STANDBYS") == listing(["standby natal 1 20"])
  })
}

test "a trim spares a standby's own history on an abandoned branch" {
  with_three_backups(() => {
    expect send("recife", "PROMOTE 2 1 3 03:00") == "OK"
    expect append("recife", "2 3", "XYZ", "04:00") == "OK 6"
    expect send("recife", "BACKUP two 2 6 6") == "OK"
    expect send("rio", "STANDBY 1 7") == "OK"
    expect ask("TRIM 09:00") == "OK 1"
    expect ask("READ 1 0 7") == "OK 7\nabcdefg"
    expect ask("READ 2 3 6") == "OK 3\nXYZ"
    expect ask("READ 1 7 8") == "ERR trimmed"
  })
}

test "a trim allows for a failover that came after a report" {
  with_three_backups(() => {
    expect send("natal", "STANDBY 1 8") == "OK"
    expect send("recife", "PROMOTE 2 1 5 03:00") == "OK"
    expect append("recife", "2 5", "XYZ", "04:00") == "OK 8"
    expect send("recife", "BACKUP two 2 8 8") == "OK"
    expect ask("TRIM 09:00") == "OK 4"
    expect ask("PLAN 2 6")
      == listing(["backup mid 1 4 4", "piece 1 4 5", "piece 2 5 6", "target 2 6"])
  })
}

test "a trim frees a dismissed standby's log, which can't be reported again" {
  with_three_backups(() => {
    expect send("recife", "STANDBY 1 6") == "OK"
    expect send("natal", "STANDBY 1 2") == "OK"
    expect ask("STANDBYS") == listing(["standby natal 1 2", "standby recife 1 6"])
    expect ask("DISMISS natal") == "OK"
    expect ask("DISMISS natal") == "ERR missing"
    expect ask("TRIM 09:00") == "OK 4"
    expect send("natal", "STANDBY 1 2") == "ERR trimmed"
    expect send("recife", "STANDBY 1 3") == "ERR trimmed"
    expect ask("STANDBYS") == listing(["standby recife 1 6"])
  })
}

test "a standby that no backup leads to keeps all of its line" {
  with_three_backups(() => {
    expect send("natal", "STANDBY 1 6") == "OK"
    expect send("natal", "PROMOTE 3 1 6 03:00") == "ERR stale 1"
    expect ask("STANDBYS") == listing(["standby natal 1 6"])
    for backup in ["base", "mid"] { expect ask("FORGET {backup}") == "OK" }
    expect ask("TRIM 09:00") == "OK 0"
  })
}

test "a report brings back no restore that an earlier trim took" {
  with_three_backups(() => {
    for backup in ["mid", "new"] { expect ask("FORGET {backup}") == "OK" }
    expect send("rio", "BACKUP long 1 4 8") == "OK"
    expect ask("TRIM 09:00") == "OK 4"
    expect send("natal", "STANDBY 1 6") == "OK"
    expect ask("TRIM 09:00") == "OK 0"
    expect ask("PLAN 1 6") == "ERR trimmed"
  })
}

test "a failback by a server with no report can leave a standby lacking log that's trimmed" {
  with_five_hours(() => {
    fail_over_to("recife")
    expect send("natal", "STANDBY 2 8") == "OK"
    expect ask("TRIM 07:00") == "OK 14"
    expect send("rio", "PROMOTE 3 1 20 08:00") == "OK"
    expect ask("REWIND 2 8") == listing(["keep 6", "piece 1 6 20"])
    expect ask("READ 1 6 20") == "ERR trimmed"
    expect ask("STANDBYS") == listing(["standby natal 2 8"])
  })
}

test "a report that's made during a trim is either refused or covered" {
  with_three_backups(() => {
    (reported, trimmed) = simulate(only: [], () => {
      tasks.all(() => send("natal", "STANDBY 1 6"), () => ask("TRIM 09:00"))
    })

    expect (reported, trimmed, ask("READ 1 4 8")) is ("OK", "OK 4", "OK 4\nefgh")
      | ("ERR trimmed", "OK 8", "ERR trimmed")
  })
}

// ## Windows

test "the windows shrink as backups are forgotten and log is trimmed" {
  with_five_hours(() => {
    expect send("rio", "WINDOWS") == listing(["window 00:00 05:00"])
    expect ask("FORGET base") == "OK"
    expect ask("WINDOWS") == listing(["window 02:00 05:00"])
    expect ask("TRIM 09:00") == "OK 16"
    expect ask("WINDOWS") == listing(["window 04:00 05:00"])
    expect ask("FORGET new") == "OK"
    expect ask("WINDOWS") == "OK 0"
  })
}

test "a window has only settled moments, and a failover doesn't split it" {
  with_server(() => {
    expect ask("WINDOWS") == "OK 0"
    expect send("rio", "PROMOTE 1 - 0 00:00") == "OK"
    expect send("rio", "BACKUP base 1 0 0") == "OK"
    expect append("rio", "1 0", "ab", "00:00") == "OK 2"
    expect ask("WINDOWS") == "OK 0"
    expect send("recife", "PROMOTE 2 1 1 01:00") == "OK"
    expect send("natal", "PROMOTE 3 1 2 01:00") == "OK"
    expect append("natal", "3 2", "c", "2026-05-04T02:00:00.000001Z") == "OK 3"
    expect ask("WINDOWS") == listing(["window 00:00 2026-05-04T02:00:00.000001Z"])
  })
}

test "a window ends where PLAN starts to refuse, if the follower's clock is set back" {
  with_five_hours(() => {
    now = time.parse(ask("PLAN 9999-01-01T00:00:00Z").trim_prefix("ERR future ")) else panic("now")
    move_clock((time.parse(dated("02:30")) else panic("a time")) - now)
    expect ask("WINDOWS").starts_with("OK 1\n{dated("window 00:00")} 2026-05-04T02:35:")
    expect ask("PLAN 02:35").ends_with("target 1 8")
    expect ask("PLAN 02:36").starts_with("ERR future")
    expect ask("HOLD audit 01:00 03:00").starts_with("ERR future")
    expect ask("HOLD audit 01:00 02:35") == "OK"

    // The hold's moments will be restorable again once the clock is right.
    move_clock(-24h)
    expect ask("WINDOWS") == "OK 0"
    expect ask("FORGET base") == "ERR held audit"
  })
}

// ## Holds

test "a hold comes from a technician, and its settled moments have to be restorable" {
  with_five_hours(() => {
    for request in ["HOLD a 01:00 02:00", "LIFT a"] {
      expect send("rio", request) == "ERR forbidden"
    }

    expect ask("HOLD a 2062-05-04T12:00:00Z -").starts_with("ERR future 2027-")
    expect ask("HOLD a 05:00 -") == dated("ERR pending 05:00")
    expect ask("HOLD a 2026-05-03T23:00:00Z 01:00") == "ERR missing"
    expect ask("FORGET base") == "OK"
    expect ask("HOLD a 01:00 03:00") == "ERR no-backup"
    expect ask("HOLD a 02:00 07:00") == "OK"
    expect ask("HOLD a 2026-05-03T23:00:00-03:00 07:00") == "OK"

    // The name is checked before the period.
    for period in ["02:00 06:00", "02:00 -", "05:00 -", "2062-05-04T12:00:00Z -"] {
      expect ask("HOLD a {period}") == "ERR exists"
    }

    expect send("rio", "HOLDS") == listing(["hold a 02:00 07:00"])
    expect ask("HOLD b 03:00 03:00") == "ERR bad"
  })
}

test "a period is refused as its earliest unrestorable moment is" {
  with_server(() => { expect ask("HOLD audit 00:00 -") == "ERR missing" })
  with_five_hours(() => {
    expect ask("FORGET base") == "OK"
    expect ask("TRIM 09:00") == "OK 16"
    expect send("recife", "PROMOTE 2 1 6 06:00") == "OK"
    expect send("natal", "PROMOTE 3 1 10 07:00") == "OK"
    expect append("natal", "3 10", "X", "08:00") == "OK 11"
    expect ask("HOLD audit 03:59 -") == "ERR trimmed"
    expect ask("HOLD audit 04:00 -") == "ERR no-backup"
    expect ask("HOLD audit 07:00 -") == "ERR trimmed"
    expect ask("HOLD audit 04:00 2026-05-04T06:00:00.000001Z") == "ERR no-backup"
    expect ask("HOLD audit 04:00 06:00") == "OK"
  })
}

test "holds are listed by name, apart from the points, until they're lifted" {
  with_five_hours(() => {
    far = "9999-12-31T23:59:59.999999Z"
    expect ask("PROTECT audit 1 0").starts_with("OK")
    for hold in ["week 01:00 -", "audit 00:00 02:00", "Far 01:00 {far}"] {
      expect ask("HOLD {hold}") == "OK"
    }

    expect ask("RELEASE week") == "ERR missing"
    expect ask("LIFT audit") == "OK"
    expect ask("LIFT audit") == "ERR missing"

    cut_power_and_restart()
    expect ask("HOLDS") == listing(["hold Far 01:00 {far}", "hold week 01:00 -"])
    expect ask("POINTS") == listing(["point audit 1 0"])
  })
}

test "whatever fails, an acknowledged hold is kept" {
  with_five_hours(() => {
    reply = simulate(() => ask("HOLD audit 01:30 03:00"))

    cut_power_and_restart()
    listed = ask("HOLDS")
    expect listed == listing(["hold audit 01:30 03:00"]) or (listed == "OK 0" and reply != "OK")
  })
}

// ## Trimming and forgetting around holds

test "a trim spares a held period until it's lifted" {
  with_five_hours(() => {
    expect ask("HOLD audit 01:30 03:00") == "OK"
    kill_and_restart()
    expect ask("HOLDS") == listing(["hold audit 01:30 03:00"])
    expect ask("TRIM 09:00") == "OK 7"
    expect ask("WINDOWS") == listing(["window 00:00 03:00", "window 04:00 05:00"])
    expect ask("PLAN 02:59") == listing([mid_line, "target 1 8"])
    expect ask("PLAN 03:00") == "ERR trimmed"
    expect ask("LIFT audit") == "OK"
    expect ask("LIFT audit") == "ERR missing"
    expect ask("TRIM 09:00") == "OK 9"
  })
}

test "a cutoff whose position is no longer known counts as the next moment whose position is" {
  with_five_hours(() => {
    expect ask("HOLD audit 01:30 03:00") == "OK"
    expect ask("TRIM 09:00") == "OK 7"
    expect ask("TRIM 03:00") == "OK 0"
    expect ask("LIFT audit") == "OK"
    expect ask("TRIM 03:00") == "OK 9"
    expect ask("READ 1 0 1") == "ERR trimmed"
    expect ask("WINDOWS") == listing(["window 04:00 05:00"])
  })
}

test "a forgotten cutoff moves on to a later timeline, if that began with the last append" {
  with_five_hours(() => {
    expect send("recife", "PROMOTE 2 1 20 05:00") == "OK"
    expect append("recife", "2 20", "uv", "06:00") == "OK 22"
    expect append("recife", "2 22", "wx", "06:00") == "OK 24"
    expect send("recife", "BACKUP two 2 22 22") == "OK"
    expect ask("PROTECT tied 2 23").starts_with("OK")
    expect send("natal", "PROMOTE 3 1 2 06:00") == "OK"
    expect ask("TRIM 09:00") == "OK 20"

    // "wx" is still stored, but no moment means the position before it, or the one after.
    expect ask("RELEASE tied") == "OK"
    expect ask("TRIM 03:00") == "OK 2"
    expect ask("PLAN 06:00") == listing([base_line, "piece 1 0 2", "target 3 2"])
  })
}

test "a cutoff within a lifted hold's period keeps the rest of that period" {
  with_five_hours(() => {
    expect ask("HOLD audit 01:30 03:00") == "OK"
    expect ask("TRIM 09:00") == "OK 7"
    expect ask("LIFT audit") == "OK"
    expect ask("TRIM 02:30") == "OK 8"
    expect ask("PLAN 02:30") == listing([mid_line, "target 1 8"])
  })
}

test "a hold covers each timeline that was in use in its period" {
  with_five_hours(() => {
    fail_over_to("recife")
    expect append("recife", "2 8", "ZW", "08:00") == "OK 10"
    expect send("recife", "BACKUP two 2 10 10") == "OK"
    expect ask("HOLD audit 04:30 06:30") == "OK"
    expect ask("TRIM 09:00") == "OK 13"
    expect ask("WINDOWS") == listing(["window 00:00 02:00", "window 04:00 07:00"])
    expect ask("PLAN 05:30") == listing([new_line, "piece 1 16 20", "target 1 20"])
    expect ask("PLAN 06:15") == listing([base_line, "piece 1 0 6", "target 2 6"])
    for backup in ["new", "base"] { expect ask("FORGET {backup}") == "ERR held audit" }
    expect ask("FORGET mid") == "OK"
  })
}

test "a hold with no end keeps what arrives later, and a promotion can leave a hole in it" {
  with_five_hours(() => {
    expect ask("HOLD all 04:00 -") == "OK"
    expect ask("HOLDS") == listing(["hold all 04:00 -"])
    expect append("rio", "1 20", "uv", "06:00") == "OK 22"
    expect send("rio", "BACKUP last 1 22 22") == "OK"
    expect ask("TRIM 09:00") == "OK 16"
    expect ask("FORGET new") == "ERR held all"
    expect send("natal", "PROMOTE 2 1 6 07:00") == "OK"
    expect append("natal", "2 6", "XY", "08:00") == "OK 8"
    expect send("natal", "BACKUP two 2 8 8") == "OK"
    expect append("natal", "2 8", "Z", "08:30") == "OK 9"
    expect ask("WINDOWS") == listing(["window 04:00 07:00", "window 08:00 08:30"])
    expect ask("HOLD all 04:00 -") == "OK"
    expect ask("HOLD again 04:00 -") == "ERR trimmed"
    expect ask("FORGET two") == "ERR held all"
  })
}

test "a hold that ends in the future keeps what arrives until then" {
  with_five_hours(() => {
    expect ask("HOLD morning 04:00 06:30") == "OK"
    expect append("rio", "1 20", "uv", "06:00") == "OK 22"
    expect append("rio", "1 22", "wx", "07:00") == "OK 24"
    expect append("rio", "1 24", "yz", "08:00") == "OK 26"
    expect send("rio", "BACKUP last 1 26 26") == "OK"
    expect ask("TRIM 09:00") == "OK 19"
    expect ask("WINDOWS") == listing(["window 04:00 07:00"])
  })
}

test "a held moment is still found by its time if the next byte had already been trimmed" {
  with_five_hours(() => {
    windows = listing(["window 02:00 03:00", "window 04:00 05:00"])
    expect ask("BACKUP odd 1 10 10") == "OK"
    expect ask("PROTECT p 1 10") == listing(["backup odd 1 10 10", "target 1 10"])
    expect ask("TRIM 09:00") == "OK 15"
    expect ask("WINDOWS") == windows
    expect ask("HOLD audit 02:00 03:00") == "OK"
    expect ask("RELEASE p") == "OK"
    expect ask("TRIM 09:00") == "OK 1"
    expect ask("PLAN 02:30") == listing([mid_line, "target 1 8"])
    expect ask("WINDOWS") == windows

    expect ask("LIFT audit") == "OK"
    expect ask("TRIM 09:00") == "OK 0"
    expect ask("WINDOWS") == listing(["window 04:00 05:00"])
  })
}

test "two holds that meet don't keep the append between them" {
  with_five_hours(() => {
    for hold in ["before 01:00 02:00", "after 02:00 03:00"] { expect ask("HOLD {hold}") == "OK" }
    expect ask("TRIM 09:00") == "OK 10"
    expect ask("READ 1 5 8") == "ERR trimmed"
    expect ask("WINDOWS") == listing(["window 00:00 03:00", "window 04:00 05:00"])
  })
}

// A hold may also land between a trim and its sweep, which then has to leave the append.
test "a period that's held during a trim is either refused or kept" {
  with_five_hours(() => {
    sign_in("second desk", "ana")
    (held, _) = simulate(only: [], () => {
      tasks.all(() => send("second desk", "HOLD audit 02:00 03:00"), () => ask("TRIM 09:00"))
    })

    plan = listing([mid_line, "target 1 8"])
    outcome = (held, ask("PLAN 02:30"))
    expect outcome == ("OK", plan) or outcome == ("ERR trimmed", "ERR trimmed")
  })
}

test "a held moment's backup can be forgotten only if another will do" {
  with_five_hours(() => {
    expect ask("HOLD audit 02:30 03:30") == "OK"
    expect ask("FORGET mid") == "OK"
    expect ask("FORGET base") == "ERR held audit"
    expect ask("BACKUP mid 1 8 8") == "OK"
    expect ask("TRIM 09:00") == "OK 11"
    expect ask("FORGET base") == "OK"
    expect ask("FORGET mid") == "ERR held audit"
    expect ask("PROTECT hearing 02:30") == listing([mid_line, "target 1 8"])
    expect ask("FORGET mid") == "ERR protected hearing"
  })
}

test "a refusal names the first hold that would lose a moment, even one that isn't settled" {
  with_five_hours(() => {
    for hold in ["z 04:00 -", "a 04:00 06:00", "m 04:00 2026-05-04T06:00:00.000001Z"] {
      expect ask("HOLD {hold}") == "OK"
    }

    expect ask("TRIM 09:00") == "OK 16"
    expect send("natal", "PROMOTE 2 1 6 06:00") == "OK"
    expect send("natal", "BACKUP two 2 6 6") == "OK"
    expect ask("FORGET two") == "ERR held m"
    expect ask("FORGET new") == "ERR held a"
  })
}

test "a backup can be forgotten if it only serves positions that no held moment means" {
  with_five_hours(() => {
    expect ask("FORGET base") == "OK"
    expect ask("BACKUP odd 1 5 5") == "OK"
    expect ask("HOLD all 02:00 -") == "OK"
    expect ask("FORGET odd") == "OK"
  })
}

test "of two backups that a hold could use, only one is forgotten when both are asked at once" {
  with_five_hours(() => {
    sign_in("second desk", "ana")
    expect ask("HOLD audit 02:30 03:30") == "OK"
    replies = simulate(only: [], () => {
      tasks.all(() => send("second desk", "FORGET base"), () => ask("FORGET mid"))
    })

    expect replies is ("OK", "ERR held audit") | ("ERR held audit", "OK")
  })
}

// ## Pruning

test "a prune takes out the older backups, and leaves the log" {
  with_server(() => { expect ask("PRUNE 1") == "OK 0" })
  with_five_hours(() => {
    expect ask("PRUNE 2") == listing([base_line])
    expect ask("PRUNE 2") == "OK 0"
    expect ask("BACKUPS") == listing([mid_line, new_line])
    expect ask("PLAN 01:30") == "ERR no-backup"
    expect ask("WINDOWS") == listing(["window 02:00 05:00"])
    expect ask("READ 1 0 4") == "OK 4\nabcd"
  })
}

test "a prune survives a restart, and frees its names" {
  with_five_hours(() => {
    expect ask("PRUNE 1") == listing([base_line, mid_line])
    kill_and_restart()
    expect ask("BACKUPS") == listing([new_line])
    expect ask("FORGET mid") == "ERR missing"
    expect ask("BACKUP mid 1 12 12") == "OK"
    expect ask("PRUNE 1") == listing(["backup mid 1 12 12"])
  })
}

test "on one timeline, a backup's age goes by its end, then its start, then its name" {
  with_five_hours(() => {
    for backup in ["slow 1 2 16", "copy 1 16 16"] { expect ask("BACKUP {backup}") == "OK" }
    expect ask("PRUNE 1")
      == listing([base_line, mid_line, "backup slow 1 2 16", "backup copy 1 16 16"])

    for name in ["~", "new-9", "new-10", "Z"] { expect ask("BACKUP {name} 1 16 16") == "OK" }
    by_name = ask("BACKUPS")
    expect ask("PRUNE 1").lines()[1..] == by_name.lines()[1..5]
  })
}

test "a backup on a later timeline is newer, wherever it ends" {
  with_five_hours(() => {
    fail_over_to("recife")
    expect send("recife", "BACKUP after 2 8 8") == "OK"
    expect ask("PRUNE 2") == listing([base_line, mid_line])
    expect ask("PRUNE 1") == listing([new_line])
    expect ask("PLAN 07:00") == listing(["backup after 2 8 8", "target 2 8"])
  })
}

test "a backup counts even if its log has been trimmed" {
  with_five_hours(() => {
    expect ask("TRIM 09:00") == "OK 16"
    for count in [3, 10_000] { expect ask("PRUNE {count}") == "OK 0" }
    expect ask("PRUNE 2") == listing([base_line])
  })
}

test "a prune comes from a technician, with a count from 1 to 10,000" {
  with_five_hours(() => {
    expect send("rio", "PRUNE 1") == "ERR forbidden"
    for request in ["PRUNE", "PRUNE 0", "PRUNE -1", "PRUNE 10001", "PRUNE 1 2"] {
      expect ask(request) == "ERR bad"
      reconnect()
    }

    expect ask("BACKUPS") == listing([base_line, mid_line, new_line])
  })
}

test "a prune leaves a protected point's backup, even if another would do" {
  with_five_hours(() => {
    plan = listing([base_line, "piece 1 0 4", "target 1 4"])
    expect ask("PROTECT hearing 01:30") == plan
    expect ask("BACKUP nearer 1 4 4") == "OK"
    expect ask("PRUNE 3") == "OK 0"
    expect ask("PRUNE 1") == listing(["backup nearer 1 4 4", mid_line])
    expect ask("BACKUPS") == listing([base_line, new_line])
    expect ask("PLAN 01:30") == plan
    expect ask("RELEASE hearing") == "OK"
    expect ask("PRUNE 1") == listing([base_line])
  })
}

test "of two old backups that a hold could use, a prune leaves the newer" {
  with_five_hours(() => {
    expect ask("HOLD audit 02:30 03:30") == "OK"
    expect ask("PRUNE 1") == listing([base_line])
    expect ask("PRUNE 1") == "OK 0"
    expect ask("FORGET mid") == "ERR held audit"
    expect ask("LIFT audit") == "OK"
    expect ask("PRUNE 1") == listing([mid_line])
  })
}

test "a prune leaves no second backup for a hold, if an older one has to stay and will do" {
  request = each("PROTECT hearing 00:30", "HOLD early 00:30 00:45")
  with_five_hours(() => {
    expect ask(request).starts_with("OK")
    expect ask("HOLD audit 02:30 03:30") == "OK"
    expect ask("PRUNE 1") == listing([mid_line])
    expect ask("PLAN 02:30") == listing([base_line, "piece 1 0 8", "target 1 8"])
  })
}

test "a backup at the very start of a later timeline will do for a hold on its parent" {
  with_five_hours(() => {
    expect ask("HOLD audit 02:30 03:30") == "OK"
    expect send("recife", "PROMOTE 2 1 6 06:00") == "OK"
    expect send("recife", "BACKUP fork 2 6 6") == "OK"
    expect ask("PRUNE 1") == listing([base_line, mid_line, new_line])
    expect ask("PLAN 02:30") == listing(["backup fork 2 6 6", "piece 1 6 8", "target 1 8"])
  })
}

test "a newer backup won't do for a hold if some of its own log has been trimmed" {
  with_five_hours(() => {
    expect ask("HOLD audit 03:00 04:00") == "OK"
    expect ask("TRIM 09:00") == "OK 11"
    expect ask("BACKUP slow 1 7 12") == "OK"
    expect ask("PRUNE 1") == listing([base_line, "backup slow 1 7 12"])
  })
}

test "a prune leaves the new primary's only backup, though an abandoned branch has newer ones" {
  with_five_hours(() => {
    fail_over_to("recife")
    expect ask("PRUNE 2") == "OK 0"
    expect ask("PRUNE 1") == listing([mid_line])
    expect ask("PLAN 07:00") == listing([base_line, "piece 1 0 6", "piece 2 6 8", "target 2 8"])
    expect ask("BACKUP after 2 8 8") == "OK"
    expect ask("PRUNE 1") == listing([base_line, new_line])
  })
}

test "a prune leaves the primary's last usable backup, though FORGET can take it" {
  with_five_hours(() => {
    expect ask("TRIM 09:00") == "OK 16"
    expect ask("BACKUP slow 1 12 20") == "OK"
    expect ask("PRUNE 1") == listing([base_line, mid_line])
    expect ask("PLAN 05:00") == listing([new_line, "piece 1 16 20", "target 1 20"])
    expect ask("FORGET new") == "OK"
  })
}

test "a prune leaves a standby's backup, so it can be restored once it's promoted" {
  with_five_hours(() => {
    expect send("natal", "STANDBY 1 6") == "OK"
    expect ask("HOLD week 04:00 -") == "OK"
    expect ask("TRIM 04:00") == "OK 0"
    expect ask("PRUNE 2") == "OK 0"
    expect ask("PRUNE 1") == listing([mid_line])
    fail_over_to("natal")
    expect ask("PLAN 07:00") == listing([base_line, "piece 1 0 6", "piece 2 6 8", "target 2 8"])
  })
}

test "a prune leaves a standby's backup for the place that it rewinds to, until it's dismissed" {
  with_five_hours(() => {
    expect send("natal", "STANDBY 1 10") == "OK"
    fail_over_to("recife")
    expect send("recife", "BACKUP after 2 8 8") == "OK"
    expect ask("PRUNE 1") == listing([mid_line, new_line])
    expect ask("PLAN 1 10") == listing([base_line, "piece 1 0 10", "target 1 10"])
    expect ask("DISMISS natal") == "OK"
    expect ask("PRUNE 1") == listing([base_line])
  })
}

test "to a prune, a report past its timeline's end counts as that end" {
  with_five_hours(() => {
    expect ask("TRIM 09:00") == "OK 16"
    expect send("natal", "STANDBY 1 30") == "OK"
    fail_over_to("recife")
    expect send("recife", "BACKUP after 2 8 8") == "OK"

    // natal passes position 8 as it rewinds, and `mid` restores that with no log.
    expect ask("PRUNE 1") == listing([base_line])
    expect ask("PLAN 1 20") == listing([new_line, "piece 1 16 20", "target 1 20"])
  })
}

test "a standby's report keeps a backup from a prune, but not from FORGET" {
  with_five_hours(() => {
    expect send("natal", "STANDBY 1 2") == "OK"
    expect ask("PRUNE 1") == listing([mid_line])
    expect ask("FORGET base") == "OK"
    expect ask("TRIM 09:00") == "OK 0"
  })
}

test "a failover after a prune can send a standby back to a position whose backup has gone" {
  with_five_hours(() => {
    expect send("natal", "STANDBY 1 10") == "OK"
    expect ask("PRUNE 1") == listing([base_line])
    fail_over_to("recife")
    expect ask("REWIND 1 10") == listing(["keep 6", "piece 2 6 8"])
    expect ask("PLAN 1 6") == "ERR no-backup"
    expect ask("PRUNE 1") == "OK 0"
  })
}

test "a repeated BACKUP puts a pruned label back" {
  with_five_hours(() => {
    expect ask("PRUNE 1") == listing([base_line, mid_line])
    expect ask("PLAN 02:30") == "ERR no-backup"
    expect send("rio", "BACKUP mid 1 8 8") == "OK"
    expect ask("PROTECT p 02:30") == listing([mid_line, "target 1 8"])
  })
}

test "a moment that's protected or held during a prune is either refused or keeps its backup" {
  request = each("PROTECT hearing 02:30", "HOLD audit 02:30 03:30")
  with_five_hours(() => {
    sign_in("second desk", "ana")
    (reply, pruned) = simulate(only: [], () => {
      tasks.all(() => send("second desk", request), () => ask("PRUNE 1"))
    })

    if reply.starts_with("OK") {
      expect pruned == listing([base_line])
      expect ask("PLAN 02:30") == listing([mid_line, "target 1 8"])
    } else {
      expect reply == "ERR no-backup" and pruned == listing([base_line, mid_line])
    }
  })
}

test "of two prunes at once, only one lists each backup" {
  with_five_hours(() => {
    sign_in("second desk", "ana")
    replies = simulate(only: [], () => {
      tasks.map(["ana", "second desk"], desk => send(desk, "PRUNE 1"))
    })

    expect replies.sorted() == ["OK 0", listing([base_line, mid_line])]
  })
}

test "whatever fails, a prune happens wholly or not at all, and wholly if it's answered" {
  with_five_hours(() => {
    reply = simulate(() => ask("PRUNE 1"))

    cut_power_and_restart()
    listed = ask("BACKUPS")
    expect listed == listing([new_line])
      or (listed == listing([base_line, mid_line, new_line]) and not reply.starts_with("OK"))
  })
}

// ## A new primary that's ahead, and the examples in README.md

test "a primary that's ahead of the follower can send the rest at its own times" {
  with_three_backups(() => {
    expect send("recife", "PROMOTE 2 1 10 05:00") == "ERR range 0 8"
    expect send("recife", "PROMOTE 2 1 8 02:00") == "OK"
    expect append("recife", "2 8", "ij", "03:00") == "OK 10"
    expect append("recife", "2 10", "kl", "06:00") == "OK 12"
    expect ask("PROTECT hearing 04:00")
      == listing(["backup new 1 8 8", "piece 2 8 10", "target 2 10"])
  })
}

const readme: [u8] = embed "../README.md"

// A line that has a client's name is sent. The lines after it that have none are the whole reply.
fn play(example: Str) {
  var unread = List<Text>(), is_body = false
  for line in example.lines() {
    if line.cut('>') is (client, some(rest)) {
      expect unread.is_empty()
      text = rest.trim()
      reply = write_bytes(client.trim(), if is_body { text } else { "{text}\n" }, 10s)
      unread = reply.bytes().utf8_lossy().lines().map(part => "{part}")
      is_body = text.starts_with("APPEND")
    } else {
      expect unread.remove(0) == line.trim()
    }
  }

  expect unread.is_empty()
}

test "each example in README.md gets the replies that it shows" {
  text = readme.utf8_lossy()
  examples = text.split_text("\n\n").filter(block => block.starts_with("    rio>"))
  expect examples.size == 3
  example = examples[each(0..3)]
  scenarios.run(
    main,
    settings: [
      "--listen",
      "127.0.0.1:8090",
      "SERVER_TOKENS=rio:change-me-rio-0001,recife:change-me-recife-0001",
      "TECHNICIAN_TOKENS=ana:change-me-ana-0001",
    ],
    () => play(example),
  )
}
