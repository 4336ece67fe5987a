// What the chain's stations say to each other, and how they keep from overfilling a neighbor.
//
//                    touches                          touches
//     feeder (0) --> worker 1 <--> ... <--> worker n --> reporter (n + 1)
//        |                                     ^
//        +-------------- samples --------------+

must only panic explicitly

import ./batches { SampleBatch, TouchBatch }

// Messages from one station to another arrive in the order they were sent.
// - `touches_done` goes left, and says that the oldest batch of touches has moved on.
// - `samples_taken` goes right, and says that the oldest batch of samples has been accepted.
pub type Message = touches(TouchBatch) | touches_done | samples(SampleBatch) | samples_taken

// The messages that a worker gets from its left, and handles in order.
pub type FromLeft = touches(TouchBatch) | samples_taken

// Returns the station that a message from `sender` is for.
pub fn Message.destination(self, sender: Size, workers: Size) -> Int {
  match self {
    :touches(_) => sender + 1
    :touches_done => sender - 1
    :samples(_) => if sender == 0 { workers } else { sender - 1 }
    :samples_taken => if sender == workers { 0 } else { sender + 1 }
  }
}

// The messages that a station has yet to post. A batch can only get in by `Link.send`, and the mail
// only takes messages from here.
pub type Outbox { pub readonly messages: List<Message> = [] }

pub fn Outbox.new() -> Outbox { Outbox {} }

pub fn Outbox.acknowledge_touches(edit self) {
  claim identical(@messages, old @messages + [:touches_done])

  @messages.push(:touches_done)
}

pub fn Outbox.acknowledge_samples(edit self) {
  claim identical(@messages, old @messages + [:samples_taken])

  @messages.push(:samples_taken)
}

pub fn Outbox.take_all(edit self) -> List<Message> {
  claim identical(result, old @messages) and @messages.is_empty()

  @messages.take()
}

// The sending end of one stream's way to a neighbor, which has `room` for that many batches.
pub type Link { pub readonly room: Size, pub readonly unacknowledged: Size = 0 }
  claim @unacknowledged <= @room

pub fn Link.new(room: Size) -> Link { Link { room } }

pub fn Link.has_room(self) -> Bool { @unacknowledged < @room }

pub fn Link.send(edit self, take batch: Message, edit outbox: Outbox) {
  proved require @unacknowledged < @room
  claim @unacknowledged == old @unacknowledged + 1 and @room == old @room
  claim identical(outbox.messages, old outbox.messages + [old batch])

  @unacknowledged += 1
  outbox.messages.push(batch)
}

pub fn Link.acknowledge(edit self) {
  claim @unacknowledged == old @unacknowledged - 1 and @room == old @room

  if @unacknowledged == 0 { panic("a neighbor acknowledged a batch that it wasn't sent") }
  @unacknowledged -= 1
}
