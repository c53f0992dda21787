// STANDBY, STANDBYS and DISMISS. What a report keeps is in trimming.tests and pruning.tests.
import server/scenarios { power_loss, start }
import ../main {
  ask, cut_power_and_restart, listing, reconnect, send, server_tokens, with_three_backups,
}

with scenarios

test "a report comes from a server, and names a place that REWIND would accept" {
  with_three_backups(() => {
    expect ask("STANDBY 1 2") == "ERR forbidden"
    expect send("natal", "DISMISS natal") == "ERR forbidden"
    expect send("natal", "STANDBY 2 0") == "ERR missing"
    expect send("recife", "PROMOTE 2 1 8 03:00") == "OK"
    expect send("natal", "STANDBY 2 4") == "ERR range 8 8"
    expect ask("STANDBYS") == "OK 0"
    expect ask("TRIM 09:00") == "OK 8"
  })
}

test "a report replaces the server's last one, unless it's refused" {
  with_three_backups(() => {
    expect ask("TRIM 09:00") == "OK 8"
    expect send("recife", "PROMOTE 2 1 8 10:00") == "OK"
    for place in ["1 20", "2 8", "1 8"] {
      expect send("natal", "STANDBY {place}") == "OK"
      expect send("natal", "STANDBY 1 7") == "ERR trimmed"
      expect send("rio", "STANDBYS") == listing(["standby natal {place}"])
    }
  })
}

test "whatever fails, an acknowledged report is kept" {
  with_three_backups(() => {
    expect send("natal", "STANDBY 1 6") == "OK"
    reply = simulate(() => send("natal", "STANDBY 1 2"))

    cut_power_and_restart()
    listed = ask("STANDBYS")
    expect listed == listing(["standby natal 1 2"])
      or (listed == listing(["standby natal 1 6"]) and reply != "OK")
  })
}

test "a report ends with its server's own promotion, but not with a repeat of that" {
  with_three_backups(() => {
    promotion = "PROMOTE 2 1 6 03:00"
    for server in ["natal", "recife"] { expect send(server, "STANDBY 1 6") == "OK" }
    expect send("natal", promotion) == "OK"
    expect send("recife", promotion) == "ERR stale 2"

    cut_power_and_restart()
    expect ask("STANDBYS") == listing(["standby recife 1 6"])
    expect send("natal", "STANDBY 2 6") == "OK"
    expect send("natal", promotion) == "OK"
    expect ask("STANDBYS") == listing(["standby natal 2 6", "standby recife 1 6"])
  })
}

test "a server is dismissed by its name as that's listed, even once it has no token" {
  with_three_backups(() => {
    longest = "%C3%A9".repeat(127) + "%25"
    power_loss()
    start([
      "SERVER_TOKENS={"é".repeat(127)}%:rio-0123456789abcdef,"
        + "são luís:recife-0123456789abcdef,santos:natal-0123456789abcdef",
    ])
    reconnect()
    for server in ["rio", "recife", "natal"] { expect send(server, "STANDBY 1 6") == "OK" }

    power_loss()
    start(["SERVER_TOKENS={server_tokens}"])
    reconnect()
    names: List<Text> = ["santos", "s%C3%A3o%20lu%C3%ADs", longest]
    expect ask("STANDBYS") == listing(names.map(name => "standby {name} 1 6"))
    for name in names { expect ask("DISMISS {name}") == "OK" }

    cut_power_and_restart()
    expect ask("STANDBYS") == "OK 0"
  })
}
