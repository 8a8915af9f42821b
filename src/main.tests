// These tests run the real main on a simulated network and clock. They're about connections, timing
// and shutdown, and the tests of what a reply says are in replies/.
import net
import tasks
import server/scenarios { checkpoint, send_sigterm, wait, write_bytes }
import ./model/draw
import ./model/exchange

fn with_server(scenario: fn()) {
  scenarios.run(main, settings: ["--listen", "127.0.0.1:8090"], scenario)
}

// The simulated machine has no memory limit, so this is how a test gets a server that's full.
fn with_one_place(scenario: fn()) { scenarios.run(serve_one_client, scenario) }

fn serve_one_client() -> u8 {
  options = listener.Options { ..talk.fitted_options(), max_connections: 1 }
  has_listened = listener.serve(
    "127.0.0.1",
    8090,
    options,
    _ => {},
    connection => talk.handle_connection(edit connection),
    talk.send_goodbye,
  )
  if has_listened { 0 } else { 1 }
}

// Sends text on the named connection, which stays open, and returns what arrives within a second.
fn send(connection: Str, text: Str) -> Text {
  write_bytes(connection, text, 1s).bytes().utf8_lossy()
}

// Sends text, expects the server to close the connection, and returns what it said first.
fn send_last(connection: Str, text: Str) -> Text {
  reply = write_bytes(connection, text, 1s)
  expect reply.is_closed()
  reply.bytes().utf8_lossy()
}

// A scene's named connections read whenever they write, so a client that doesn't needs a socket.
fn connect() -> net.Conn { net.connect("127.0.0.1", 8090) }

fn upload(socket: net.Conn, text: Str) { expect Net.write(socket, text) is :sent }

// Returns what arrives until the server falls silent or closes the connection.
fn download(socket: net.Conn) -> Text {
  var bytes = List<u8>()
  while tasks.limit_waits(1s, () => Net.read(socket, edit bytes, 1 << 20)) is :ok(_) {}
  bytes.utf8_lossy()
}

// Reading lines and sending replies

test "a section counts once its line has ended, and a refused one is passed over" with scenarios {
  with_server(() => {
    _ = send("a", "DESIGN 0,0 10,0\nLAYERS sand\nGAP 50\nSECTION 0 0,-12 10,-12\n")
    expect send("a", "SECTION 10 0,-12 10,deep\n").starts_with("ERR bad_number ")
    expect send("a", "SECTION 20 0,-12 10,-1") == ""
    expect send("a", "2\n").contains("\nTOTAL add=2400 remove=0 ")
  })
}

test "a reply that spans two reaches is sent whole before the next" with scenarios {
  with_server(() => {
    _ = send("a", "LAYERS sand 0 topping\nGAP 50\nREACH bank 0 30 0,2 10,2\n")
    _ = send("a", "REACH quay 30 100 0,4 20,4\nSECTION 10 0,-2 20,-2\n")
    expect send_last("a", "SECTION 50 0,-4 20,-4\nSUMMARY\nEND\n").lines()[4..] == [
      "TOTAL add=3800 remove=0 running_add=3800 running_remove=0 running_unsurveyed=100",
      "OK",
      "VOLUME bank sand add=600 remove=0",
      "VOLUME bank topping add=400 remove=0",
      "SUBTOTAL bank add=1000 remove=0 unsurveyed=100",
      "VOLUME quay sand add=1200 remove=0",
      "VOLUME quay topping add=1600 remove=0",
      "SUBTOTAL quay add=2800 remove=0 unsurveyed=1000",
      "SITE add=3800 remove=0 unsurveyed=1100",
      "OK",
      "OK",
    ]
  })
}

test "a line may have 512 KiB before its line ending, and no more" with scenarios {
  ending = each("\n", "\r\n")
  longest = "GAP 50".pad_end(524_288)
  with_server(() => {
    expect send("a", longest + ending) == "OK\n"
    expect send_last("b", "{longest} {ending}")
      == "ERR line_too_long a line has at most 524288 bytes\n"
  })
}

test "an unknown command or an overlong line closes the connection" with scenarios {
  with_server(() => {
    expect send_last("a", "HELLO\nDESIGN 0,4 10,4\n")
      == "ERR unknown_command the commands are DESIGN, REACH, LAYERS, GAP, SECTION, SUMMARY, ORDER and END\n"
    expect send_last("b", "DESIGN" + " 0,0".repeat(140_000))
      == "ERR line_too_long a line has at most 524288 bytes\n"
  })
}

test "a byte-order mark makes a command unknown, and closes the connection" with scenarios {
  with_server(() => {
    reply = send_last("a", "\u{FEFF}GAP 50\nGAP 50\n")
    expect reply.starts_with("ERR unknown_command ") and reply.lines().size == 1
  })
}

test "a browser's request gets no reply" with scenarios {
  with_server(() => {
    expect send_last("a", "POST / HTTP/1.1\r\nHost: a\r\n\r\nGAP 5\n") == ""
  })
}

// Several clients

test "each connection sets its own design, once" with scenarios {
  with_server(() => {
    expect send("a", "DESIGN 0,4\n").starts_with("ERR no_width ")
    expect send("a", "\r\nDESIGN 0,4 10,4\r\n") == "OK\n"
    expect send("a", "DESIGN 0,5 10,5\n").starts_with("ERR already_set ")
    expect send_last("b", "DESIGN 0,5 10,5\nEND\n") == "OK\nOK\n"
  })
}

test "only a connection's own plan and sections are counted as refused" with scenarios {
  lines: List<(Text, Text?)> = [
    ("SUMMARY", "no_plan"),
    ("SECTION 0 0,0 10,0", "no_plan"),
    ("DESIGN 0,1 10,1", none),
    ("DESIGN 0,2 10,2", "already_set"),
    ("LAYERS sand", none),
    ("GAP", "bad_arguments"),
    ("GAP 50", none),
    ("SECTION 0 0,0 10,0", none),
    ("SECTION 0 0,0 10,0", "chainage_order"),
    ("SECTION 10 0,0 10,0", none),
    ("ORDER 10%", "bad_number"),
    ("END now", "bad_arguments"),
  ]
  with_server(() => {
    for (line, refusal) in lines {
      reply = send("a", "{line}\n")
      if refusal is some(code) {
        expect reply.starts_with("ERR {code} ")
      } else {
        expect reply.ends_with("OK\n") and reply == send("b", "{line}\n")
      }
    }

    site = "\nSITE add=100 remove=0 unsurveyed=0\n"
    for _ in 0..2 {
      expect send("a", "SUMMARY\n").ends_with("{site}REFUSED lines=4\nOK\n")
    }

    expect send("b", "SUMMARY\n").ends_with("{site}OK\n")
  })
}

test "clients that survey at once each get their own volumes" with scenarios {
  with_server(() => {
    replies = simulate(only: [], () => tasks.map_index(3, i => {
      _ = send("client-{i}", "DESIGN 0,{i} 10,{i}\nLAYERS sand\nGAP 10\nSECTION 0 0,0 10,0\n")
      send("client-{i}", "SECTION 10 0,0 10,0\n")
    }))

    for i, reply in replies { expect reply.contains("\nTOTAL add={100 * i} remove=0 ") }
  })
}

test "random surveys that run at once each agree with the model" (seed: u64) with scenarios {
  with_server(() => {
    _ = simulate(only: [], () => tasks.map_index(3, i => {
      site = draw.Site { ..draw.random_site(seed -% u64(i)), max_reaches: 6 * i }
      exchange.check_random_survey(seed +% u64(i), site, line => send("client-{i}", "{line}\n"))
    }))
  })
}

test "a place is only a client's own once its first line has arrived" with scenarios {
  start = each("", "GAP 5")
  with_one_place(() => {
    expect send("a", start) == ""
    wait(7s)
    expect send("b", "GAP 50\n") == "OK\n"
    expect send_last("a", "").starts_with("ERR busy ")

    wait(59m)
    expect send_last("c", "GAP 50\n").starts_with("ERR busy ")
    expect send("b", "LAYERS sand\n") == "OK\n"
  })
}

// Slow clients

test "a client may be silent for up to an hour" with scenarios {
  with_server(() => {
    expect send("a", "DESIGN 0,4 10,4\n") == "OK\n"
    wait(59m)
    expect send("a", "") == ""
    wait(5m)
    expect send_last("a", "").starts_with("ERR timed_out ")
  })
}

test "a line may pause for 59 minutes, and keeps its place on a full server" with scenarios {
  with_one_place(() => {
    _ = send("a", "DESIGN 0,1 10,1\nLAYERS sand\nGAP 50\nSECTION 0 0,0 10,0\n")
    expect send("a", "SECTION 10 0,") == ""
    for i, pause in [10s, 2m, 57m] {
      wait(pause)
      expect send_last("newcomer-{i}", "GAP 50\n").starts_with("ERR busy ")
    }

    expect send("a", "-1 10,-1\n").ends_with(
      "\nTOTAL add=150 remove=0 running_add=150 running_remove=0 running_unsurveyed=0\nOK\n"
    )
  })
}

test "a line that never ends times out an hour after its first byte" with scenarios {
  drip = each("", "1")
  with_server(() => {
    expect send("a", "GAP 50\n") == "OK\n"
    expect send("a", "SECTION 10 0,") == ""
    for _ in 0..5 {
      wait(10m)
      expect send("a", drip) == ""
    }

    wait(9m)
    expect send("a", "") == ""
    wait(6m)
    expect send_last("a", "").starts_with("ERR timed_out ")
  })
}

type BlockSize = Int where 1 <= it <= 24
type Minutes = Int where 0 <= it <= 59

// A vessel's software pauses, and then writes some bytes, which may end anywhere.
data Block { pause: Minutes, size: BlockSize }

test "blocks may end anywhere, if each line takes under an hour" (blocks: [Block; 8])
    with scenarios {
  survey = "DESIGN 0,1 10,1\r\n \r\nLAYERS sand\n\n   \nSECTION 0 0,0 10,0\n".repeat(4)
  with_one_place(() => {
    expect send("a", "GAP 50\n") == "OK\n"
    var sent = 0, replies = "", line_age = 0  // The age is in minutes, since the line's first byte.
    for i, block in blocks {
      pause = min(block.pause, 59 - line_age)
      wait(1m * pause, jumps: 2)
      expect send_last("newcomer-{i}", "GAP 50\n").starts_with("ERR busy ")

      bytes = survey[sent..sent + block.size]
      is_same_line = sent > 0 and survey[sent - 1] != '\n' and not bytes.has('\n')
      line_age = if is_same_line { line_age + pause } else { 0 }
      replies.add(send("a", bytes))
      sent += block.size
    }

    replies.add(send_last("a", "{survey[sent..]}END\n"))
    scenarios.close("a")
    wait(5s)
    expect "OK\n{replies}" == send_last("prompt", "GAP 50\n{survey}END\n")
  })
}

test "an upload may take minutes before its replies are read" with scenarios {
  with_server(() => {
    socket = connect()
    upload(socket, "DESIGN 0,1 10,1\nLAYERS sand\nGAP 50\n")
    for part in 0..6 {
      upload(socket, List.filled_by(500, i => "SECTION {500 * part + i} 0,0 10,0\n").join(""))
      wait(30s)
    }

    replies = download(socket)
    expect replies.count("OK\n") == 3_003
    expect replies.ends_with(" running_add=29990 running_remove=0 running_unsurveyed=0\nOK\n")
  })
}

type SectionCount = Int where 0 <= it <= 60
type Seconds = Int where 0 <= it <= 59 * 60

// A client perhaps reads, sends some sections at once, pauses inside one more, and falls silent.
data Turn { reads: Bool, sections: SectionCount, line_pause: Seconds, silence: Minutes }

test "a client may send and read at any pace within the limits" (turns: [Turn; 3]) with scenarios {
  // With this many layers, 30 replies are more than the sockets hold.
  layers = List.filled_by(31, i => "{i} lift{i}").join(" ")
  plan = "DESIGN 0,40 10,40\nLAYERS base {layers}\nGAP 50\n"
  with_server(() => {
    socket = connect()
    upload(socket, plan)
    var sent = copy plan, replies = "", unread_for = 0s
    for i, turn in turns {
      lines = List.filled_by(turn.sections + 1, k => "SECTION {61 * i + k} 0,0 10,{k}\n").join("")
      cut = lines.size - 3
      steps = [(lines[..cut], 1s * turn.line_pause), (lines[cut..], 1m * turn.silence)]
      for step, (text, pause) in steps {
        // Replies mustn't be left unread for an hour.
        if (turn.reads and step == 0) or unread_for + pause >= 1h {
          replies.add(download(socket))
          unread_for = 0s
        }

        upload(socket, text)
        wait(pause, jumps: 2)
        unread_for += pause
      }

      sent.add(lines)
    }

    upload(socket, "END\n")
    replies.add(download(socket))
    expect replies.count("OK\n") == sent.count("\n") + 1
    expect replies == send_last("prompt", sent + "END\n")
  })
}

// Shutdown

test "a shutdown tells an idle client, and doesn't wait for it" with scenarios {
  with_server(() => {
    expect send("a", "DESIGN 0,4 10,4\n") == "OK\n"
    since = checkpoint()
    send_sigterm()
    expect since.exit_codes() == [0]
    expect checkpoint().at - since.at < 1000
    expect send_last("a", "").starts_with("ERR shutting_down ")
  })
}
