// Carries messages between the chain's threads. Each station has a mailbox with a lock of its own,
// which only it and its two neighbors take. Batches pass through by pointer.

import tasks
import ./cancels { cancel_reason }
import ./links { Message, Outbox }

// The first argument of each operation picks the station's mailbox from a list.
pub locked port Mail = Mailbox { put, take_all }

pub type Mailbox { bell: tasks.Notify, messages: List<Message> = [], awaited: Awaited = :nothing }

// What a station should be woken for. A wake costs far more than a lock, so one that's busy doesn't
// get any, and one that has room on its links doesn't get one for an acknowledgment.
pub type Awaited = nothing | batch | any_message

// Returns a bell to ring. A station that woke while this held the lock would only spin on it.
fn Mailbox.put(edit self, _station: Int, take message: Message) -> tasks.Notify? {
  claim identical(@messages, old @messages + [old message])

  is_awaited = match @awaited {
    :nothing => false
    :batch => message is :touches(_) | :samples(_)
    :any_message => true
  }

  @messages.push(message)
  if not is_awaited { return none }

  @awaited = :nothing
  @bell
}

fn Mailbox.take_all(edit self, _station: Int, awaited: Awaited) -> List<Message> {
  claim identical(result, old @messages) and @messages.is_empty()

  @awaited = if @messages.is_empty() { awaited } else { :nothing }
  @messages.take()
}

// One station's view of the mail.
pub type Address { station: Size, workers: Size, bell: tasks.Notify }

// Returns an address for the feeder, each worker and the reporter, in that order.
pub fn addresses(workers: Size) -> List<Address> {
  List.filled_by(workers + 2, station => Address { station, workers, bell: tasks.Notify.new() })
}

pub fn Address.new_mailbox(self) -> Mailbox { Mailbox { bell: @bell } }

// Empties `outbox`, and returns whether there was anything in it.
pub fn Address.send_all(self, edit outbox: Outbox) -> Bool {
  spec messages = old outbox.messages

  // Each message is posted once, in order, to the station that it's for.
  claim Mail.put.calls.size == messages.size and outbox.messages.is_empty()
  claim before Mail.put(station, message) {
    identical(messages.get(Mail.put.calls.size), some(message))
      and station == message.destination(@station, @workers)
  }

  if outbox.messages.is_empty() { return false }

  var bells = List<tasks.Notify>()
  for index, message in take outbox.take_all() {
    invariant Mail.put.calls.size == index

    if Mail.put(message.destination(@station, @workers), message) is some(bell) { bells.push(bell) }
  }

  for bell in bells { bell.wake_all() }
  true
}

// Returns the messages that have come, which may be none.
pub fn Address.poll(self) -> List<Message> { Mail.take_all(@station, :nothing) }

// Returns the messages that have come, once there's at least one. It may sleep through those that
// aren't `awaited`.
pub fn Address.wait(self, awaited: Awaited = :any_message) -> List<Message>
    fails tasks.CancelReason {
  next = @bell.wait_for_item(() => {
    messages = Mail.take_all(@station, awaited)
    if messages.is_empty() { none } else { messages }
  })

  :ok(messages) = take next else fail cancel_reason()
  messages
}
