// Signing in, roles, and how requests are told apart.
import server/scenarios { write_bytes }
import ../main { append, ask, dated, send, with_five_hours, with_server }

with scenarios

test "a client has to sign in first, with a token for its role" {
  with_server(() => {
    for line in ["TIMELINES", "AUTH server guess", "AUTH server ana-0123456789abcdef"] {
      reply = write_bytes(line, "{line}\n{dated("PROMOTE 1 - 0 12:00")}\n", 1s)
      expect reply.bytes() == "ERR denied\n"
      expect reply.is_closed()
    }

    expect ask("TIMELINES") == "OK 0"
  })
}

test "each role is kept to its own commands" {
  with_server(() => {
    expect ask("PROMOTE 1 - 0 12:00") == "ERR forbidden"
    expect append("ana", "1 0", "x") == "ERR forbidden"
    for request in ["FORGET monday", "PROTECT audit 1 0", "RELEASE audit", "TRIM 12:00"] {
      expect send("rio", request) == "ERR forbidden"
    }
  })
}

test "a bad line closes the connection, and the lines after it aren't run" {
  with_server(() => {
    reply = write_bytes("rio", "HELLO\n{dated("PROMOTE 1 - 0 12:00")}\n", 1s)
    expect reply.bytes() == "ERR bad\n"
    expect reply.is_closed()
    expect ask("TIMELINES") == "OK 0"
  })
}

test "a line may be padded with spaces, but one that's too long closes the connection" {
  with_five_hours(() => {
    expect write_bytes("ana", "HOLDS{" ".repeat(1_000)}\n", 1s).bytes() == "OK 0\n"
    reply = write_bytes("ana", "HOLDS{" ".repeat(1_100)}\n", 1s)
    expect reply.bytes() == "ERR bad\n"
    expect reply.is_closed()
  })
}

test "requests can be sent together, and an append's bytes are never taken for one" {
  with_five_hours(() => {
    first = dated("APPEND 1 20 06:00 6") + "\nHOLDS\n"
    second = dated("APPEND 1 26 07:00 2") + "\nuv"
    reply = write_bytes("rio", "{first}{second}READ 1 18 28\n", 10s)
    expect reply.bytes() == "OK 26\nOK 28\nOK 10\nstHOLDS\nuv"
  })
}

test "a line feed after an append's bytes is a bad line, but the append is kept" {
  with_five_hours(() => {
    reply = write_bytes("rio", dated("APPEND 1 20 06:00 2") + "\nuv\n", 10s)
    expect reply.bytes() == "OK 22\nERR bad\n"
    expect reply.is_closed()
    expect ask("READ 1 20 22") == "OK 2\nuv"
  })
}
