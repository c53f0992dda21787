// These tests run the real main on a simulated network, disk and clock. Each client has a
// connection of its own name. The servers are rio and recife, and ana is a technician.
import tasks
import server/scenarios { close, power_loss, start, write_bytes }

with scenarios

const clients: List<Text> = ["rio", "recife", "ana"]

fn with_server(scenario: fn()) {
  scenarios.run(
    main,
    settings: [
      "--listen",
      "127.0.0.1:8090",
      "SERVER_TOKENS=rio:rio-0123456789abcdef,recife:recife-0123456789abcdef",
      "TECHNICIAN_TOKENS=ana:ana-0123456789abcdef",
    ],
    () => {
      for client in clients { connect(client) }
      scenario()
    },
  )
}

fn connect(client: Str) {
  role = if client == "ana" { "technician" } else { "server" }
  expect send(client, "AUTH {role} {client}-0123456789abcdef") == "OK"
}

fn reconnect() {
  for client in clients {
    close(client)
    connect(client)
  }
}

fn cut_power_and_restart() {
  power_loss()
  start([])
  reconnect()
}

// Returns the reply, which is empty if there wasn't one.
fn send(client: Str, request: Str) -> Text {
  write_bytes(client, "{request}\n", 10s).bytes().utf8_lossy().trim_end()
}

// ## Connections

test "a client has to sign in first, with a token for its role" {
  with_server(() => {
    for line in ["TIMELINES", "AUTH server guess", "AUTH server ana-0123456789abcdef"] {
      reply = write_bytes(line, "{line}\nPROMOTE 1 - 0\n", 1s)
      expect reply.bytes() == "ERR denied\n"
      expect reply.is_closed()
    }

    expect send("ana", "TIMELINES") == "OK 0"
  })
}

test "each role is kept to its own commands" {
  with_server(() => { expect send("ana", "PROMOTE 1 - 0") == "ERR forbidden" })
}

test "a bad line closes the connection, and the lines after it aren't run" {
  with_server(() => {
    reply = write_bytes("rio", "HELLO\nPROMOTE 1 - 0\n", 1s)
    expect reply.bytes() == "ERR bad\n"
    expect reply.is_closed()
    expect send("ana", "TIMELINES") == "OK 0"
  })
}

// ## Promotions

test "a promotion names the next timeline, and a place that its parent has reached" {
  with_server(() => {
    expect send("rio", "PROMOTE 2 - 100") == "ERR stale 0"
    expect send("rio", "PROMOTE 1 1 100") == "ERR missing"
    expect send("rio", "PROMOTE 1 - 100") == "OK"
    expect send("recife", "PROMOTE 2 - 100") == "ERR missing"
    expect send("recife", "PROMOTE 2 1 99") == "ERR range 100 100"
    expect send("recife", "PROMOTE 2 1 101") == "ERR range 100 100"
    expect send("recife", "PROMOTE 2 1 100") == "OK"

    cut_power_and_restart()
    expect send("ana", "TIMELINES") == "OK 2\n1 - 100 100 rio\n2 1 100 100 recife"
  })
}

test "a promotion can be repeated by its own server, until that's deposed" {
  with_server(() => {
    expect send("rio", "PROMOTE 1 - 0") == "OK"
    expect send("rio", "PROMOTE 1 - 0") == "OK"
    expect send("rio", "PROMOTE 1 - 7") == "ERR stale 1"
    expect send("recife", "PROMOTE 1 - 0") == "ERR stale 1"
    expect send("recife", "PROMOTE 2 1 0") == "OK"
    expect send("rio", "PROMOTE 1 - 0") == "ERR stale 2"
  })
}

test "of two servers that are promoted at once, one wins" {
  with_server(() => {
    replies = simulate(only: [], () => {
      tasks.map(["rio", "recife"], server => send(server, "PROMOTE 1 - 0"))
    })

    expect replies.sorted() == ["ERR stale 1", "OK"]
  })
}
