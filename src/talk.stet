// Handles one connection: it reads each request, and sends the reply.
import error
import net
import server/listener
import ./access { Caller, Tokens }
import ./commands
import ./protocol
import ./reading
import ./refusal { Refusal }
import ./replies

const max_line_size = 1024
const read_memory = 4 * reading.max_read_size  // for the chunks, the bytes and the reply

pub const options: listener.Options = listener.Options {
  idle_timeout: 10m,
  request_read_timeout: 60s,
  shutdown_timeout: 4s,
}

pub fn handle_connection(edit connection: listener.Connection, tokens: Tokens) {
  caller = sign_in(edit connection, tokens) else return
  loop {
    connection.mark_idle()  // A shutdown doesn't wait for a connection that is between requests.
    line = connection.read_line(max_line_size)

    // A bad line closes the connection, since what follows it may not be a request.
    request = protocol.parse(line) else return connection.send("ERR bad\n")
    body = if request is :append(_, _, size) { connection.read_exact(size) } else { [] }
    if request is :read(_) { connection.reserve_memory(read_memory) }

    reply = commands.run(caller, request, body) catch e {
      match e {
        Refusal(refusal) => replies.refused(refusal)
        error.Error(failure) => {
          Log.line("the store failed: {failure}")
          return connection.send("ERR down\n")
        }
      }
    }

    connection.send(reply)
  }
}

// Reads and answers the first line. Returns none if the client is turned away.
fn sign_in(edit connection: listener.Connection, tokens: Tokens) -> Caller? {
  connection.mark_idle()
  (role, token) = protocol.parse_sign_in(connection.read_line(max_line_size)) else {
    connection.send("ERR denied\n")
    return none
  }

  match tokens.sign_in(connection.socket, role, token) {
    :valid(name) => {
      connection.send("OK\n")
      return Caller { name, role }
    }
    :invalid => connection.send("ERR denied\n")
    :try_later => connection.send("ERR busy\n")
  }

  none
}

pub fn send_goodbye(socket: net.Conn, reason: listener.EndReason) {
  match reason {
    :full => _ = Net.write(socket, "ERR busy\n")
    :too_long => _ = Net.write(socket, "ERR bad\n")
    :draining | :idle | :stopped(_) | :closed | :aborted => {}
  }
}
