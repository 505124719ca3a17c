// A set of frame numbers, as a bitmap in which only the words that aren't 0 are kept.
part proofs/frame_set

import ./hashing
import ./index { Index, IndexKey }

const frames_per_word = 64

// The bytes of one slot of `words`. The tests compare this with the heap.
const slot_bytes = 16

type WordKey { number: u64 }

WordKey is IndexKey {
  fn hash(self, seed: u64) -> u64 { hashing.of_number(@number, seed) }
}

// No frame's number is large enough to be in this word.
const blank_key = WordKey { number: u64.max_value() }

fn key_of(frame: u64) -> WordKey { WordKey { number: frame / frames_per_word } }

fn bit_of(frame: u64) -> u64 { u64(1) << (frame % frames_per_word) }

pub type FrameSet { words: Index<WordKey, u64> }
  claim @words.is_map() and every key: WordKey, word: u64 {
    if @words.has(key, word) {
      word != 0 and key.number <= u64.max_value() / frames_per_word
    }
  }

pub spec fn FrameSet.has(self, frame: u64) -> Bool {
  opaque
  any word: u64 {
    @words.has(key_of(frame), word) and has_bit(word, frame % frames_per_word)
  }
}

// Whether each number is larger than all of those before it.
pub spec fn are_rising<T: Exact + Ordered>(numbers: [T]) -> Bool {
  every later in 0..numbers.size {
    every at in 0..later { numbers[at] < numbers[later] }
  }
}

pub fn FrameSet.new(seed: u64) -> FrameSet {
  claim result.table_bytes() == 0 and every frame: u64 { not result.has(frame) }

  FrameSet { words: Index.new(seed, blank_key, 0) }
}

pub fn FrameSet.is_empty(self) -> Bool {
  claim result == every frame: u64 { not @has(frame) }

  prove every key: WordKey, word: u64 {
    if @words.has(key, word) {
      @has(key.number * frames_per_word + u64(word.trailing_zeros()))
    }
  }

  @words.is_empty()
}

// The memory that it holds.
pub fn FrameSet.table_bytes(self) -> Int { @words.capacity() * slot_bytes }

fn FrameSet.word(self, key: WordKey) -> u64 {
  claim every frame: u64 {
    if key_of(frame) == key { @has(frame) == has_bit(result, frame % frames_per_word) }
  }

  @words.get(key) else 0
}

pub fn FrameSet.add(edit self, frame: u64) {
  claim every other: u64 { @has(other) == (other == frame or (old self).has(other)) }

  proof one_bit(@word(key_of(frame)), frame % frames_per_word)
  @words.put(key_of(frame), @word(key_of(frame)) | bit_of(frame))
}

pub fn FrameSet.remove(edit self, frame: u64) {
  claim every other: u64 { @has(other) == (other != frame and (old self).has(other)) }

  proof one_bit(@word(key_of(frame)), frame % frames_per_word)
  word = @word(key_of(frame)) & ~bit_of(frame)
  if word == 0 { @words.remove(key_of(frame), _ => true) } else { @words.put(key_of(frame), word) }
}

// Its frames from `first` to `last`, in rising order.
pub fn FrameSet.between(self, first: u64, last: u64) -> List<u64> {
  claim are_rising(result)
  claim every frame: u64 {
    result.has(frame) == (first <= frame <= last and @has(frame))
  }

  var frames = List<u64>()
  if first > last { return frames }
  numbers = @words_to_visit(key_of(first).number, key_of(last).number)
  for at, number in numbers {
    invariant every frame: u64 {
      frames.has(frame)
        == (first <= frame <= last
          and @has(frame)
          and (at == numbers.size or frame / frames_per_word < numbers[at]))
    }

    var word = @word(WordKey { number })
    while word != 0 {
      invariant every bit: u64 {
        if bit < frames_per_word {
          has_bit(word, bit)
            == (bit >= word.trailing_zeros() and @has(number * frames_per_word + bit))
        }
      }

      invariant every frame: u64 {
        frames.has(frame)
          == (first <= frame <= last
            and @has(frame)
            and frame < number * frames_per_word + word.trailing_zeros())
      }

      proof lowest_bit(word)
      frame = number * frames_per_word + u64(word.trailing_zeros())
      if first <= frame <= last { frames.push(frame) }
      word &= word - 1
    }
  }

  frames
}

// The numbers of all the words in a range, or of just those that are kept if the set has fewer, in
// rising order. So a short range is quick in a large set, and so is a vast range in a small one.
fn FrameSet.words_to_visit(self, first: u64, last: u64) -> List<u64> {
  proved require first <= last
  claim are_rising(result) and every number in result { first <= number <= last }
  claim every frame: u64 {
    if @has(frame) and first <= key_of(frame).number <= last { result.has(key_of(frame).number) }
  }

  if last - first < u64(@words.size) {
    return List.filled_by(Int(last - first) + 1, offset => first + u64(offset))
  }

  var numbers = @words.keys().map(key => key.number)
  numbers.retain(number => first <= number <= last)
  numbers.sort()
  numbers
}
