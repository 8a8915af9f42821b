// The tests in this folder send lines to a session, and look at the replies as a client gets them.
import /src/session { Session }

pub type Client { session: Session }

// Begins with these lines, which all have to be accepted.
pub fn Client.new(lines: [Str] = []) -> Client {
  var client = Client { session: Session() }
  client.accept(lines)
  client
}

// Returns the whole reply to a line. Only END may close the connection.
pub fn Client.send(edit self, line: Str) -> Text {
  reply = @session.respond(line)
  expect reply.is_last == (line.trim() == "END")
  var text = reply.text
  while @session.is_replying() { text.add(@session.resume()) }
  text
}

pub fn Client.accept(edit self, lines: [Str]) {
  for line in lines {
    reply = @send(line)
    expect if line.starts_with("SECTION ") { reply.ends_with("\nOK\n") } else { reply == "OK\n" }
  }
}

// Sends a line, and returns the code of its ERR, or none if the reply is anything else.
pub fn Client.refusal(edit self, line: Str) -> Text? {
  reply = @send(line)
  if reply.lines().size > 1 { return none }
  "{(try reply.strip_prefix("ERR ")).cut(' ').0}"
}

// Sends a section, and returns the reply's lines of one kind, without their first word.
pub fn Client.ask(edit self, kind: Str, section: Str) -> List<Text> {
  reply = @send("SECTION {section}")
  expect reply.ends_with("\nOK\n")
  reply.lines().filter_map(line => line.strip_prefix("{kind} ").map(rest => "{rest}"))
}

// Sends a section, and returns the cubic meters to add and to remove since the one before.
pub fn Client.stretch_to(edit self, section: Str) -> Text {
  @ask("TOTAL", section)[0].cut_text(" running_").0
}

// Sends ORDER, and returns the order on each line of its reply.
pub fn Client.orders(edit self, percent: Str) -> List<Int> {
  @send("ORDER {percent}").lines().filter_map(line => (try line.cut_text(" order=").1).to_int())
}

pub fn bank_and_quay() -> Client {
  Client([
    "LAYERS sand 0 topping",
    "GAP 50",
    "REACH bank 0 30 0,2 10,2",
    "REACH quay 30 100 0,4 20,4",
  ])
}

pub fn surveyed_bank_and_quay() -> Client {
  var client = bank_and_quay()
  client.accept(["SECTION 10 0,-2 20,-2", "SECTION 50 0,-4 20,-4"])
  client
}
