// Keeps what one thread has ended with until the others have ended too.

// The reporter's total.
pub port Outcome<Total: Owned> {
  put(take total: Total)
  take_out() -> Total?
}

// The failure of a live feed's source.
pub port Fault<E: Owned> {
  keep(take failure: E)
  take_kept() -> E?
}

pub locked type Slot<Value: Owned> { value: Value? = none }

pub fn Slot.new() -> Slot<Value> { Slot {} }

pub Slot<Value> is Outcome<Value> {
  fn put(edit self, take total: Value) { @value = total }
  fn take_out(edit self) -> Value? { @value.take() }
}

pub Slot<Value> is Fault<Value> {
  fn keep(edit self, take failure: Value) { @value = failure }
  fn take_kept(edit self) -> Value? { @value.take() }
}
