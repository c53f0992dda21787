// These tests run the real main on a simulated network, disk and clock.
import server/scenarios { power_loss, start, write_bytes }

with scenarios

fn with_server(scenario: fn()) {
  scenarios.run(main, settings: ["--listen", "127.0.0.1:8090"], scenario)
}

fn send(connection: Str, request: Str) -> Text {
  write_bytes(connection, "{request}\n", 10s).bytes().utf8_lossy().trim_end()
}

test "a promotion names the next timeline, and a place that its parent has reached" {
  with_server(() => {
    expect send("a", "PROMOTE 2 - 100") == "ERR stale 0"
    expect send("a", "PROMOTE 1 1 100") == "ERR missing"
    expect send("a", "PROMOTE 1 - 100") == "OK"
    expect send("a", "PROMOTE 2 - 100") == "ERR missing"
    expect send("a", "PROMOTE 2 1 99") == "ERR range 100 100"
    expect send("a", "PROMOTE 2 1 101") == "ERR range 100 100"
    expect send("a", "PROMOTE 2 1 100") == "OK"

    power_loss()
    start([])
    expect send("b", "PROMOTE 2 1 100") == "ERR stale 2"
  })
}

test "a bad line closes the connection, and the lines after it aren't run" {
  with_server(() => {
    reply = write_bytes("a", "HELLO\nPROMOTE 1 - 0\n", 1s)
    expect reply.bytes() == "ERR bad\n"
    expect reply.is_closed()
    expect send("b", "PROMOTE 2 1 0") == "ERR stale 0"
  })
}
