part of pairs

// A circle is inside the square around it.
pub proof fn is_within_square(across: Int, along: Int, distance: Int) {
  require distance >= 0
  claim if is_within(across, along, distance) {
    -distance <= across <= distance and -distance <= along <= distance
  }

  unfold is_within(across, along, distance)
}
