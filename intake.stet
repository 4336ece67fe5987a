// Carries pieces from the source's thread to the feeder's, and gathers small ones on the way.
//
// A batch for each frame of a fast feed would cost far more than the frame does. But the source
// can't just keep frames, since its next call may never return. So it leaves each one here, where
// the feeder can get it, and the feeder lets them collect for a moment while they're coming fast.
// The source only keeps frames that no touch is waiting for, which saves it a lock for each.

import tasks
import ./bells { Bells }
import ./cancels { cancel_reason, fail_if_canceled }
import ./pieces { Piece }
import ./rules { Event, Limits, end_of_time }
import ./sizes { Sizes }

// The longest that the feeder lets pieces collect.
const patience = 1ms

// Only the source and the feeder take its lock.
pub locked port Intake = Tray { put, has_room, is_worth_taking, take_all, mark_abandoned }

// What the feeder is given. If the source has abandoned the feed, it hears so after all the pieces.
pub type Delivery = pieces(List<Piece>) | abandoned

data Counts { touches: Int = 0, samples: Int = 0 }

type Awaited = nothing | anything | plenty

// The pieces that the feeder took last time keep their room until it asks for more.
pub type Tray {
  bells: Bells,
  room: Counts,
  pieces: List<Piece> = [],
  puts: Int = 0,              // How many pieces those were before they were gathered.
  was_hurried: Bool = false,  // Whether the last that the feeder took had been more than one.
  waiting: Counts = Counts {},
  taken: Counts = Counts {},
  awaited: Awaited = :nothing,
  is_source_waiting: Bool = false,
  is_abandoned: Bool = false,
}

pub fn Tray.new(bells: Bells, sizes: Sizes) -> Tray {
  Tray { bells, room: Counts { touches: sizes.tray_touches, samples: sizes.tray_samples } }
}

// What the source learns as it leaves a piece. It rings the bell once it has let go of the lock.
data Put { was_empty: Bool, is_full: Bool, should_wake: Bool }

spec fn touches_of(pieces: [Piece]) -> [Event] { pieces.flat_map(piece => piece.touches) }
spec fn samples_of(pieces: [Piece]) -> [Event] { pieces.flat_map(piece => piece.samples) }

fn Tray.put(edit self, take piece: Piece) -> Put {
  // Gathering loses no event and moves none, and leaves the newest frontiers at the end.
  claim touches_of(@pieces) == touches_of(old @pieces) + old piece.touches
  claim samples_of(@pieces) == samples_of(old @pieces) + old piece.samples
  claim @pieces.last() is some(last)
    and last.touches_until == old piece.touches_until
    and last.samples_until == old piece.samples_until

  @puts += 1
  @waiting.touches += piece.touches.size
  @waiting.samples += piece.samples.size
  @gather(piece)

  // A wake costs far more than a lock, so the feeder only gets the one that it asked for.
  should_wake = @awaited is :anything or @awaited is :plenty and @is_plenty()
  if should_wake { @awaited = :nothing }
  Put { was_empty: @puts == 1, is_full: @is_full(), should_wake }
}

inline fn Tray.gather(edit self, take piece: Piece) {
  if edit @pieces.last() is some(last) and last.can_gather(piece) {
    last.gather(piece)
    return
  }

  // After one piece has filled up, the next is likely to.
  is_gathering = piece.is_small() and @puts > @pieces.size + 1
  @pieces.push(if is_gathering { piece.with_room_to_gather() } else { piece })
}

inline fn Tray.is_full(self) -> Bool {
  @waiting.touches + @taken.touches >= @room.touches
    or @waiting.samples + @taken.samples >= @room.samples
}

// Half the room is plenty, since the source can then carry on while the feeder wakes.
inline fn Tray.is_plenty(self) -> Bool {
  @waiting.touches > (@room.touches - 1) / 2
    or @waiting.samples > (@room.samples - 1) / 2
    or @pieces.last()?.samples_until == end_of_time
    or @is_abandoned
}

fn Tray.has_room(edit self) -> Bool {
  @is_source_waiting = @is_full()
  not @is_source_waiting
}

fn Tray.is_worth_taking(edit self) -> Bool {
  @release()
  @awaited = if @is_plenty() or not @was_hurried { :nothing } else { :plenty }
  @awaited is :nothing
}

// Returns none if the feeder has to wait.
fn Tray.take_all(edit self) -> Delivery? {
  claim (result is some(:abandoned)) == (@is_abandoned and (old @pieces).is_empty())
  claim (if result is some(:pieces(all)) { all } else { [] }) == old @pieces and @pieces.is_empty()

  @release()
  if @pieces.is_empty() {
    @awaited = :anything
    return if @is_abandoned { :abandoned } else { none }
  }

  @awaited = :nothing
  @taken = replace(edit @waiting, Counts {})
  @was_hurried = replace(edit @puts, 0) > 1
  :pieces(@pieces.take())
}

fn Tray.mark_abandoned(edit self) { @is_abandoned = true }

fn Tray.release(edit self) {
  @taken = Counts {}
  if @is_source_waiting and not @is_full() {
    @is_source_waiting = false
    @bells.input.wake_all()
  }
}

// The source's end of the intake.
pub type Sender {
  bells: Bells,
  limits: Limits,
  longest: Int,  // The most samples that the feeder can cut into batches without a long pause.
  kept: Piece? = none,
  // The latest touch's time, until the samples that are sent have passed it.
  last_touch: Int? = none,
  is_hurried: Bool = false,  // Whether its last piece got to the tray before the feeder did.
}

pub fn Sender.new(bells: Bells, limits: Limits, sizes: Sizes) -> Sender {
  Sender { bells, limits, longest: sizes.piece_samples }
}

// Passes a piece on, and returns once there's room for another.
pub inline fn Sender.send(edit self, take piece: Piece) fails tasks.CancelReason {
  if piece.touches.last() is some(touch) { @last_touch = touch.time }

  may_keep = @is_hurried and @last_touch is none and piece.is_small()
  if may_keep and edit @kept is some(kept) and kept.can_gather(piece) {
    kept.gather(piece)
  } else {
    @flush()
    if may_keep {
      @kept = piece.with_room_to_gather()
    } else {
      rest = @put_excess(piece)
      @put(rest)
    }
  }
}

// Passes on the piece that ends both streams.
pub fn Sender.end(edit self, take last: Piece) fails tasks.CancelReason {
  @flush()
  rest = @put_excess(last)

  // The feeder won't ask for more, so a wait for room might never end.
  if Intake.put(rest).should_wake { @bells.feeder.wake_all() }
}

// While a piece is too long, this puts the front of it in the tray and waits for room. It returns
// the rest.
inline fn Sender.put_excess(edit self, take piece: Piece) -> Piece fails tasks.CancelReason {
  if piece.samples.size <= @longest { return piece }

  // Only the rest may end the streams.
  touches_until = min(piece.touches_until, Int.max_value())
  var touches = take piece.touches, rest = piece.samples[..]
  while rest.size > @longest {
    (samples, samples_until) = (rest[..@longest], rest[@longest].time)
    @put(Piece { touches: touches.take(), samples, touches_until, samples_until })
    rest = rest[@longest..]
  }

  Piece { samples: rest, touches_until: piece.touches_until, samples_until: piece.samples_until }
}

inline fn Sender.flush(edit self) fails tasks.CancelReason {
  if @kept is not none and take @kept.take() is some(kept) { @put(kept) }
}

inline fn Sender.put(edit self, take piece: Piece) fails tasks.CancelReason {
  if @last_touch is some(time) and @limits.is_expired(time, piece.samples_until) {
    @last_touch = none
  }

  put = Intake.put(piece)
  @is_hurried = not put.was_empty
  if put.should_wake { @bells.feeder.wake_all() }
  if put.is_full and not @bells.input.wait_until(test: () => Intake.has_room()) {
    fail cancel_reason()
  }
}

// Tells the feeder that no more pieces will come, though the streams haven't ended. No touch that's
// due needs what the `Sender` had kept.
pub fn abandon(bells: Bells) {
  Intake.mark_abandoned()
  bells.feeder.wake_all()
}

// Returns what's next, once there's anything. If pieces have been coming fast, it lets them
// collect.
pub fn receive(bells: Bells) -> Delivery fails tasks.CancelReason {
  _ = bells.feeder.wait_until(patience, () => Intake.is_worth_taking())
  :ok(next) = take bells.feeder.wait_for_item(() => Intake.take_all()) else fail cancel_reason()
  next
}
