// What one connection's requests have yet to send. Each request runs in a task of its own, and only
// the connection's task writes to the socket.
import tasks

pub const max_running = 100

// A request waits while its client is further behind than this. Even `done` waits, so a query keeps
// its share of the budget for as long as the connection holds more than this of its answer.
const max_unsent_size = 64 << 10

pub shared port Outbox = Unsent {
  changed,
  can_begin,
  begin,
  end,
  has_room,
  add,
  has_news,
  take_text,
  mark_written,
  is_idle,
}

pub type Unsent {
  notify: tasks.Notify,
  running: Set<Text> = Set(),  // the ids of the requests that may still add replies
  text: Text = "",
  writing_size: Size = 0,    // of the text that the connection has taken, and is still writing
  is_changed: Bool = false,  // since the last call of take_text
}

pub fn new() -> Unsent { Unsent { notify: tasks.Notify.new() } }

pub fn Unsent.changed(self) -> tasks.Notify { @notify }

// Requests with the same id take turns, so that their replies can't be confused.
pub fn Unsent.can_begin(self, id: Str) -> Bool {
  @running.size < max_running and not @running.has(id)
}

pub fn Unsent.begin(edit self, id: Str) { @running.add(id) }

pub fn Unsent.end(edit self, id: Str) {
  @running.swap_remove(id)
  @is_changed = true
  @notify.wake_all()
}

pub fn Unsent.has_room(self) -> Bool { @writing_size + @text.size < max_unsent_size }

pub fn Unsent.add(edit self, lines: Str) {
  @text.add(lines)
  @is_changed = true
  @notify.wake_all()
}

pub fn Unsent.has_news(self) -> Bool { @is_changed }

// The text still takes up room, until `mark_written` is called.
pub fn Unsent.take_text(edit self) -> Text {
  @is_changed = false
  @writing_size = @text.size
  replace(edit @text, "")
}

pub fn Unsent.mark_written(edit self) {
  @writing_size = 0
  @notify.wake_all()
}

pub fn Unsent.is_idle(self) -> Bool { @running.is_empty() and @text.is_empty() }

// Adds whole lines once there's room. If the connection ends first, there's nobody to send them to.
pub fn post(lines: Str) {
  if Outbox.changed().wait_until(forever, () => Outbox.has_room()) { Outbox.add(lines) }
}
