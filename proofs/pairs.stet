part of pairs

// A circle is inside the square around it.
pub proof fn is_within_square(across: Int, along: Int, distance: Int) {
  require distance >= 0
  claim if is_within(across, along, distance) {
    -distance <= across <= distance and -distance <= along <= distance
  }

  unfold is_within(across, along, distance)
}

pub proof fn split_order(first: [Event], second: [Event]) {
  claim in_order(first + second)
    == (in_order(first) and in_order(second) and every a in first {
      every b in second { a.time <= b.time }
    })

  prove every i in 0..first.size { (first + second)[i] == first[i] }
  prove every i in 0..second.size { (first + second)[first.size + i] == second[i] }
}
