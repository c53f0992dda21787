// Who is calling, and what they may do.
import net
import server/auth_throttle
import server/config
import ./protocol { Request }

pub type Role = server | technician
pub data Caller { name: Text, role: Role }

pub type Tokens { servers: config.Tokens, technicians: config.Tokens }

pub fn tokens_from_env() -> Tokens {
  servers = config.tokens_from_env("SERVER_TOKENS")
  technicians = config.tokens_from_env("TECHNICIAN_TOKENS")
  if servers.overlaps(technicians) {
    fail config.exit_error(2, "SERVER_TOKENS and TECHNICIAN_TOKENS can't share a token")
  }

  Tokens { servers, technicians }
}

pub fn Tokens.sign_in(
  self,
  socket: net.Conn,
  role: Role,
  token: Str,
) -> auth_throttle.Outcome<Text> {
  match role {
    :server => auth_throttle.verify_token_text(socket, token, @servers)
    :technician => auth_throttle.verify_token_text(socket, token, @technicians)
  }
}

pub fn Role.may(self, request: Request) -> Bool {
  match request {
    :promote(_) | :append(_, _, _) | :standby(_) => self is :server
    :dismiss(_) | :forget_backup(_) | :protect(_, _) | :release(_) | :trim(_) => self is :technician
    :hold(_, _) | :lift(_) | :prune(_) => self is :technician
    :add_backup(_) => true
    :timelines | :read(_) | :rewind(_) | :standbys | :backups | :plan(_) | :point(_) | :points =>
      true
    :windows | :holds => true
  }
}
