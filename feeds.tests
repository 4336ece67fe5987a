// Live feeds for the tests to join.

import random
import ./events { at }
import ./handshake { Chunk }
import ./model

// A touch and a sample every 100 ticks, so that each touch has one pair.
pub fn beat(number: Int) -> Chunk {
  Chunk { touches: [at(number * 100)], samples: [at(number * 100)] }
}

pub fn next_beat(edit number: Int) -> Chunk {
  number += 1
  beat(number)
}

// A chunk, and whether the source waits for an hour once it has given it.
pub data Turn { chunk: Chunk, pauses: Bool }

// Cuts a game into chunks of a few events, in which either stream may run ahead.
pub fn turns_of(game: model.Game, edit rng: random.Rng) -> List<Turn> {
  var turns = List<Turn>(), touches = game.touches[..], samples = game.samples[..]
  while not (touches.is_empty() and samples.is_empty()) {
    var chunk = Chunk {
      touches: touches.first_items([0, 0, 1, 3][rng.below(4)]),
      samples: samples.first_items(rng.below(4)),
    }

    (touches, samples) = (touches[chunk.touches.size..], samples[chunk.samples.size..])
    if rng.chance(0.5) {
      chunk.no_touch_before = touches.first()?.time else Int.max_value()
    }

    turns.push(Turn { chunk, pauses: rng.chance(0.3) })
  }

  turns
}

// The same, but some chunks make the strongest promise of the samples that will be kept.
pub fn promising_turns_of(game: model.Game, edit rng: random.Rng) -> List<Turn> {
  var turns = turns_of(game, edit rng), rest = game.samples[..]
  for edit turn in turns {
    rest = rest[turn.chunk.samples.size..]
    if rng.chance(0.3) {
      turn.chunk.no_sample_before = rest.map(sample => sample.time).min()
    }
  }

  turns
}
