// Keeps a value that one thread has made until the others have ended too.

pub port Kept<Value: Owned> {
  put(take value: Value)
  take_out() -> Value?
}

pub locked type Slot<Value: Owned> { value: Value? = none }

pub fn Slot.new() -> Slot<Value> { Slot {} }

pub Slot<Value> is Kept<Value> {
  fn put(edit self, take value: Value) { @value = value }
  fn take_out(edit self) -> Value? { @value.take() }
}
