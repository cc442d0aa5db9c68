// Handles one connection. Its requests run side by side, so a slow query doesn't hold up the next.
import net
import queue
import runtime
import tasks
import server/listener { Connection, EndReason }
import ./allowance { Allowance }
import ./answering
import ./outbox { Outbox }
import ./replies
import ./request { Request, max_line_size }

pub fn options(max_connections: Int) -> listener.Options {
  listener.Options { max_connections, shutdown_timeout: 10s, files_per_connection: 0 }
}

// The listener cancels a connection 0.6 s before `shutdown_timeout`, and resets it if that
// interrupts a write. So no reply is begun once a shutdown has gone on for this long.
const time_for_replies = 9s

pub fn handle_connection(edit connection: Connection, allowed: Allowance) {
  with Outbox = outbox.new() {
    queue.Queue<Request>.new(1).feed_workers(
      max_tasks: tasks.unlimited,  // The outbox counts them.
      start => read_requests(edit connection, start),
      asked => serve(asked, allowed),
    ) catch queue.Unfinished(_) {
      fail EndReason.aborted
    }
  }
}

fn read_requests(edit connection: Connection, start: fn(take Request) -> Bool) {
  loop {
    line = next_line(edit connection) catch reason {
      // A client that has stopped sending may still be reading.
      if reason is not :aborted | :draining { finish_requests(edit connection) }
      fail reason
    }

    // A bad line closes the connection, since the client may be speaking some other protocol.
    asked = request.parse(line) else {
      finish_requests(edit connection)
      return connection.send(replies.goodbye("bad_request"))
    }

    relay_until(edit connection, () => Outbox.can_begin(asked.id))
    Outbox.begin(asked.id)
    if not start(asked) { cut_off(edit connection) }
  }
}

// Sends replies as they come, until the client's next line has arrived.
fn next_line(edit connection: Connection) -> List<u8> {
  loop {
    send_news(edit connection)

    // A shutdown doesn't wait for a connection that's marked as idle. Requests that have already
    // arrived still run side by side.
    is_ending = listener.is_draining() and not has_more_to_read(connection)
    if Outbox.is_idle() or is_ending { finish_requests(edit connection) }
    line = connection.read_line_or(
      max_line_size,
      Outbox.changed(),
      () => Outbox.has_news(),
    ) catch :closed {
      last_line(edit connection)
    }

    return line else continue
  }
}

// Whether a whole line is buffered, or the socket has more input or a close, which may end one.
fn has_more_to_read(connection: Connection) -> Bool {
  connection.buffered().has('\n') or Net.peek(connection.socket) is :has_input
}

// Returns what follows the last line break of a client that has closed its side, as if a line break
// had ended it. A client that speaks HTTP or TLS is `:closed` too, but none of its input is kept.
fn last_line(edit connection: Connection) -> List<u8> {
  if connection.buffered_size() == 0 { fail EndReason.closed }
  rest = connection.read_exact(connection.buffered_size())
  line = rest.strip_suffix("\r") else rest
  if line.size > max_line_size { fail EndReason.too_long }
  line
}

fn finish_requests(edit connection: Connection) {
  relay_until(edit connection, () => Outbox.is_idle())
  connection.mark_idle()
}

// Sends replies as they come, and reads nothing, until the condition holds.
fn relay_until(edit connection: Connection, condition: fn() -> Bool) {
  while not condition() {
    connection.flush()
    _ = connection.wait_for(Outbox.changed(), forever, () => Outbox.has_news()) catch :draining {
      cut_off(edit connection)
    }

    send_news(edit connection)
  }
}

fn send_news(edit connection: Connection) {
  text = Outbox.take_text()
  if text.is_empty() { return }
  if runtime.read(:since_sigterm_ms) is some(ms) and ms >= time_for_replies.ms() {
    cut_off(edit connection)
  }

  connection.send(text)
  Outbox.mark_written()
}

// A shutdown has run out of time. Only whole lines have been sent, so a goodbye may follow.
fn cut_off(edit connection: Connection) -> never {
  connection.mark_idle()
  fail EndReason.draining
}

// If a request panics or runs out of memory, its client is told, and the others carry on.
fn serve(asked: Request, allowed: Allowance) {
  tasks.isolated(() => answering.answer(asked, allowed, lines => outbox.post(lines))) catch _ {
    outbox.post(replies.error(asked.id, "internal"))
  }

  Outbox.end(asked.id)
}

// The listener calls this whenever a connection ends, unless handle_connection returned normally.
pub fn send_goodbye(socket: net.Conn, reason: EndReason) {
  code = match reason {
    :full => "full"
    :idle => "idle"
    :draining => "shutting_down"
    :too_long => "line_too_long"
    :stopped(_) | :closed | :aborted => return
  }

  _ = Net.write(socket, replies.goodbye(code))
}
