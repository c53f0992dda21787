// Sends lines through the parser and the commands, as a connection would, and reads the replies.
import ./access { Caller }
import ./commands
import ./plans { Backup, Plan }
import ./positions { Piece }
import ./protocol
import ./refusal { Refusal }
import ./replies
import ./samples { at }

fn reply_to(caller: Caller, line: Str, body: [u8]) -> List<u8> {
  request = protocol.parse(line) else panic("the line is a request")
  expect body.size == if request is :append(_, _, size) { size } else { 0 }
  commands.run(caller, request, body) catch Refusal(refusal) { replies.refused(refusal) }
}

const technician: Caller = Caller { name: "ana", role: :technician }

pub fn ask(line: Str) -> Text { reply_to(technician, line, []).utf8_lossy().trim_end() }

pub fn send_as(server: Str, line: Str, body: [u8] = []) -> Text {
  reply_to(Caller { name: server, role: :server }, line, body).utf8_lossy().trim_end()
}

pub fn read(piece: Piece) -> List<u8> {
  reply = reply_to(technician, "READ {piece.timeline} {piece.start} {piece.end}", [])
  reply.strip_prefix("OK {piece.end - piece.start}\n") else panic("a short piece is read whole")
}

pub fn plan_in(reply: Str) -> Plan {
  lines = reply.lines()
  expect lines[0] == "OK {lines.size - 1}"
  ["backup", name, timeline, start, end] = lines[1].words().list() else panic("no backup line")
  ["target", line, position] = lines[lines.size - 1].words().list() else panic("no target line")
  Plan {
    target: at(number(line), number(position)),
    backup: Backup { name, start: number(start), end: at(number(timeline), number(end)) },
    pieces: lines[2..lines.size - 1].map(piece_in),
  }
}

pub fn piece_in(line: Str) -> Piece {
  ["piece", timeline, start, end] = line.words().list() else panic("no piece line")
  Piece { timeline: number(timeline), start: number(start), end: number(end) }
}

pub fn number(word: Str) -> Int { word.to_int() else panic("not a number") }
