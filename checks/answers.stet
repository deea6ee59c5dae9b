// Makes room for a block's answers, and compares them with the right ones.

import decibels { Decibels, Gain }

pub data Wrong { call: Text, input: Text, index: Int, size: Int }

// Each call gets new room, so that one that skipped an item couldn't pass on another's answer.
pub fn room_for_levels(size: Size) -> List<Decibels> { List.filled(size, Decibels(999)) }
pub fn room_for_gains(size: Size) -> List<Gain> { List.filled(size, Gain { bits: 999 }) }

// Fails at the first answer that differs, and says what its input was.
pub fn compare<T: Equal>(call: Str, found: [T], right: [T], input_at: fn(Int) -> Text) {
  for index, answer in right {
    if found[index] != answer {
      fail Wrong { call, input: input_at(index), index, size: right.size }
    }
  }
}
