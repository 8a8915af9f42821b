// Handles one connection: it reads each line, gives it to the session, and sends the reply.
import cores
import net
import runtime
import tasks
import server/listener
import ./refusal { Refusal }
import ./session { Session }

// This has room for the most points that a profile may have, with every digit written out.
const max_line_size = 512 << 10

// A client may send this much before it reads any replies, as one that uploads a whole file does.
const max_read_ahead = 16 << 20

// A client's buffer may grow to twice its read-ahead, and its largest line takes about 10 MiB more.
// That has to fit in three fifths of its share, or the runtime may stop its task.
const memory_per_client = 72 << 20

// A lone client needs less, since its buffer doesn't double past half of the server's memory.
const min_memory = 48 << 20

const options: listener.Options = listener.Options {
  idle_timeout: 1h,          // A vessel may take a long time over its next section.
  request_read_timeout: 1h,  // Its software may write in blocks, and so pause inside a line.
  write_timeout: 1h,         // This runs even while the client is still uploading.
  shutdown_timeout: 4s,
  limits: tasks.Limits { cpu: :per_slice(10s), memory: 128 << 20 },
  files_per_connection: 0,
  memory_per_connection: memory_per_client / 2,  // The listener shares out half of the memory.
}

// Lets in only as many clients as could all reach every limit at once. Left to itself, the listener
// would take one however little memory it has, and an extra one from a new address.
pub fn fitted_options() -> listener.Options {
  if runtime.read(:memory_limit) is some(limit) and limit < min_memory {
    Log.line("every client will be told busy, since one needs {min_memory >> 20} MiB of memory")
    return listener.Options { ..options, max_connections: 0 }
  }

  listener.Options { ..options, max_connections: options.effective_max_connections() }
}

pub fn handle_connection(edit connection: listener.Connection) {
  answer_lines(edit connection)
  connection.flush()
  finish_sending(connection.socket)
}

fn answer_lines(edit connection: listener.Connection) {
  var session = Session.new()
  loop {
    connection.mark_idle()  // A shutdown doesn't wait for a connection that is between requests.
    bytes = connection.read_line(max_line_size) catch :closed {
      // A section that was cut short could still parse, so a line only counts once it has ended.
      if connection.buffered_size() > 0 { connection.send(Refusal.unfinished_line.reply()) }
      return
    }

    line = bytes.utf8_lossy()
    if line.is_blank() { continue }
    reply = off_core(edit session, next => next.respond(line))
    connection.send_while_reading(reply.text, max_read_ahead)
    if reply.is_last { return }

    // A stretch through 200 reaches can take a minute, and have 200 MB of patches. One part at a
    // time, it takes no more memory than any other, and no longer a turn on a helper thread.
    while session.is_replying() {
      connection.mark_idle()  // So a shutdown gives its reason, and doesn't reset the connection.
      more = off_core(edit session, next => next.resume())
      connection.send_while_reading(more, max_read_ahead)
    }
  }
}

// Tells the client that no more is coming, and waits until it has all of its replies. The system
// would only keep those of a closed socket for a few minutes.
fn finish_sending(socket: net.Conn) {
  Net.shutdown(socket)
  _ = tasks.within(options.write_timeout, () => {
    while is_sending(socket) and not listener.is_draining() and not tasks.is_canceled() {
      // A client may not read until it has finished its upload, so take the rest and drop it.
      var dropped = List<u8>()
      match tasks.limit_waits(100ms, () => Net.read(socket, edit dropped, 64 << 10)) {
        :ok(_) | :timed_out | :canceled => {}
        :closed => if is_sending(socket) { _ = tasks.sleep(100ms) }
        :malformed => return
      }
    }
  })
}

// Whether the client is still there, and has yet to receive something.
fn is_sending(socket: net.Conn) -> Bool {
  Net.unacked_bytes(socket) > 0 and Net.peek(socket) is not :broken
}

// The largest section takes most of a second, which other clients shouldn't have to wait for. A
// helper thread can't edit the session, so it works on a copy.
fn off_core<T: Copy + Owned>(edit session: Session, work: pure fn(edit Session) -> T) -> T {
  outcome = cores.compute(() => {
    var next = copy session
    answer = work(edit next)
    (next, answer)
  })

  (next, answer) = outcome else {
    if listener.is_draining() { fail listener.EndReason.draining }
    fail listener.EndReason.full
  }

  session = next
  answer
}

// The listener calls this whenever a connection ends, unless handle_connection returned normally.
pub fn send_goodbye(socket: net.Conn, reason: listener.EndReason) {
  message = match reason {
    :full => "busy the server has no room for this connection"
    :idle => "timed_out the server waited too long for a line"
    :draining => "shutting_down the server is stopping"
    :too_long => "line_too_long a line has at most {max_line_size} bytes"
    :stopped(_) | :closed | :aborted => return
  }

  _ = Net.write(socket, "ERR {message}\n")
}
