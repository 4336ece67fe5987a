// Carries messages between the chain's threads. Each station has a mailbox with a lock of its own,
// which only it and its two neighbors take. Batches pass through by pointer.

import tasks
import ./links { Message }

// The first argument of each operation picks the station's mailbox from a list.
pub locked port Mail = Mailbox { put, take_all }

pub type Mailbox { bell: tasks.Notify, messages: List<Message> = [], is_awaited: Bool = false }

fn Mailbox.put(edit self, _station: Int, take message: Message) {
  @messages.push(message)

  // A wake costs far more than a lock, so a station that's busy doesn't get one.
  if replace(edit @is_awaited, false) { @bell.wake_all() }
}

fn Mailbox.take_all(edit self, _station: Int, will_wait: Bool) -> List<Message> {
  @is_awaited = will_wait and @messages.is_empty()
  replace(edit @messages, [])
}

// One station's view of the mail.
pub type Address { station: Size, workers: Size, bell: tasks.Notify }

// Returns an address for the feeder, each worker and the reporter, in that order.
pub fn addresses(workers: Size) -> List<Address> {
  List.filled_by(workers + 2, station => Address { station, workers, bell: tasks.Notify.new() })
}

pub fn Address.new_mailbox(self) -> Mailbox { Mailbox { bell: @bell } }

pub fn Address.send(self, take message: Message) {
  Mail.put(message.destination(@station, @workers), message)
}

// Empties `outbox`, and returns whether there was anything in it.
pub fn Address.send_all(self, edit outbox: List<Message>) -> Bool {
  if outbox.is_empty() { return false }
  for message in take replace(edit outbox, []) { @send(message) }
  true
}

// Returns the messages that have come, which may be none.
pub fn Address.poll(self) -> List<Message> { Mail.take_all(@station, false) }

// Returns the messages that have come, once there's at least one.
pub fn Address.wait(self) -> List<Message> fails tasks.CancelReason {
  next = @bell.wait_for_item(() => {
    messages = Mail.take_all(@station, true)
    if messages.is_empty() { none } else { messages }
  })

  :ok(messages) = take next else fail cancel_reason()
  messages
}

// Returns why a wait that had no time limit has ended early.
pub fn cancel_reason() -> tasks.CancelReason {
  tasks.cancel_reason() else panic("only a cancel ends a wait that has no time limit")
}

pub fn fail_if_canceled() fails tasks.CancelReason {
  // A thread that never waits hears of a cancel only if it yields.
  if tasks.yield_now() { return }
  if tasks.cancel_reason() is some(reason) { fail reason }
}

// What the threads that read the input wait on, and what the feeder waits on for more of it.
pub data Bells { source: tasks.Notify, feeder: tasks.Notify }

pub fn Bells.new() -> Bells {
  Bells { source: tasks.Notify.new(), feeder: tasks.Notify.new() }
}
