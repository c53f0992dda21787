// What the tests in scenes/ share. A scene runs the real main on a simulated network, disk and
// clock. Each client has a connection of its own name. The servers are rio, recife and natal, and
// ana is a technician.
import server/scenarios { close, kill, power_loss, start, write_bytes }

// ## Starting and restarting

const clients: List<Text> = ["rio", "recife", "natal", "ana"]

pub const server_tokens =
  "rio:rio-0123456789abcdef,recife:recife-0123456789abcdef,natal:natal-0123456789abcdef"

pub fn with_tokens(servers: Str, technicians: Str, scenario: fn()) {
  scenarios.run(
    main,
    settings: [
      "--listen",
      "127.0.0.1:8090",
      "SERVER_TOKENS={servers}",
      "TECHNICIAN_TOKENS={technicians}",
    ],
    scenario,
  )
}

// The store is empty, and every client has signed in.
pub fn with_server(scenario: fn()) {
  with_tokens(server_tokens, "ana:ana-0123456789abcdef", () => {
    for client in clients { sign_in(client, client) }
    scenario()
  })
}

pub fn sign_in(connection: Str, client: Str) {
  role = if client == "ana" { "technician" } else { "server" }
  expect send(connection, "AUTH {role} {client}-0123456789abcdef") == "OK"
}

pub fn reconnect() {
  for client in clients {
    close(client)
    sign_in(client, client)
  }
}

pub fn cut_power_and_restart() {
  power_loss()
  start([])
  reconnect()
}

pub fn kill_and_restart() {
  kill()
  start([])
  reconnect()
}

// ## Requests and replies

// Writes out each word that's a time of day, such as "10:00", as that time on 4 May 2026.
pub fn dated(line: Str) -> Text {
  line.words()
    .map(word => {
      if word.size == 5 and word[2] == ':' { "2026-05-04T{word}:00.000Z" } else { "{word}" }
    })
    .join(" ")
}

// Returns the reply, which is empty if there wasn't one. The request may have times of day.
pub fn send(connection: Str, request: Str, body: Str = "") -> Text {
  write_bytes(connection, "{dated(request)}\n{body}", 10s).bytes().utf8_lossy().trim_end()
}

pub fn ask(request: Str) -> Text { send("ana", request) }

pub fn append(server: Str, at: Str, bytes: Str, written: Str = "12:00") -> Text {
  send(server, "APPEND {at} {written} {bytes.size}", bytes)
}

pub fn listing(lines: [Text]) -> Text {
  "OK {lines.size}" + lines.map(line => "\n{dated(line)}").join("")
}

// ## Starting histories

// The log is "abcdef", written two bytes an hour, with backups at positions 0 and 4.
pub fn with_two_backups(scenario: fn()) {
  with_server(() => {
    expect send("rio", "PROMOTE 1 - 0 12:00") == "OK"
    expect append("rio", "1 0", "ab", "13:00") == "OK 2"
    expect append("rio", "1 2", "cd", "14:00") == "OK 4"
    expect append("rio", "1 4", "ef", "15:00") == "OK 6"
    expect send("rio", "BACKUP old 1 0 0") == "OK"
    expect send("rio", "BACKUP new 1 4 4") == "OK"
    scenario()
  })
}

// Its plan for position 1.
pub const audit_plan: Text = listing(["backup old 1 0 0", "piece 1 0 1", "target 1 1"])

// The log is "abcdefgh", with backups at positions 0, 4 and 8.
pub fn with_three_backups(scenario: fn()) {
  with_server(() => {
    expect send("rio", "PROMOTE 1 - 0 00:00") == "OK"
    expect send("rio", "BACKUP base 1 0 0") == "OK"
    expect append("rio", "1 0", "abcd", "01:00") == "OK 4"
    expect send("rio", "BACKUP mid 1 4 4") == "OK"
    expect append("rio", "1 4", "efgh", "02:00") == "OK 8"
    expect send("rio", "BACKUP new 1 8 8") == "OK"
    scenario()
  })
}

// rio appends four bytes on each hour from 01:00 to 05:00, with backups at positions 0, 8 and 16.
pub fn with_five_hours(scenario: fn()) {
  with_server(() => {
    expect send("rio", "PROMOTE 1 - 0 00:00") == "OK"
    for index, bytes in ["abcd", "efgh", "ijkl", "mnop", "qrst"] {
      expect append("rio", "1 {4 * index}", bytes, "0{index + 1}:00") == "OK {4 * index + 4}"
    }

    for backup in ["base 1 0 0", "mid 1 8 8", "new 1 16 16"] {
      expect send("rio", "BACKUP {backup}") == "OK"
    }

    scenario()
  })
}

// Its backups, as a listing has them.
pub const base_line = "backup base 1 0 0"
pub const mid_line = "backup mid 1 8 8"
pub const new_line = "backup new 1 16 16"

// Goes on from those five hours. Timeline 2 leaves rio's at position 6, so only `base` leads to it.
pub fn fail_over_to(server: Str) {
  expect send(server, "PROMOTE 2 1 6 06:00") == "OK"
  expect append(server, "2 6", "XY", "07:00") == "OK 8"
}
