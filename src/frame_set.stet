// A set of frame numbers, as a bitmap in which only the words that aren't 0 are kept.
import ./hashing
import ./index { Index, IndexKey }

const frames_per_word = 64

// The bytes of one slot of `words`. The tests compare this with the heap.
const slot_bytes = 16

type WordKey { number: u64 }

WordKey is IndexKey {
  fn hash(self, seed: u64) -> u64 { hashing.of_number(@number, seed) }
}

// No frame's number is large enough to be in this word.
const blank_key = WordKey { number: u64.max_value() }

fn key_of(frame: u64) -> WordKey { WordKey { number: frame / frames_per_word } }

fn bit_of(frame: u64) -> u64 { u64(1) << (frame % frames_per_word) }

pub type FrameSet { words: Index<WordKey, u64> }

pub fn FrameSet.new(seed: u64) -> FrameSet { FrameSet { words: Index.new(seed, blank_key, 0) } }

pub fn FrameSet.is_empty(self) -> Bool { @words.size == 0 }

// The memory that it holds.
pub fn FrameSet.table_bytes(self) -> Int { @words.capacity() * slot_bytes }

fn FrameSet.word(self, key: WordKey) -> u64 { @words.get(key) else 0 }

pub fn FrameSet.add(edit self, frame: u64) {
  @words.put(key_of(frame), @word(key_of(frame)) | bit_of(frame))
}

pub fn FrameSet.remove(edit self, frame: u64) {
  word = @word(key_of(frame)) & ~bit_of(frame)
  if word == 0 { @words.remove(key_of(frame), _ => true) } else { @words.put(key_of(frame), word) }
}

// Its frames from `first` to `last`, in rising order.
pub fn FrameSet.between(self, first: u64, last: u64) -> List<u64> {
  var frames = List<u64>()
  if first > last { return frames }
  for number in @words_to_visit(key_of(first).number, key_of(last).number) {
    var word = @word(WordKey { number })
    while word != 0 {
      frame = number * frames_per_word + u64(word.trailing_zeros())
      if first <= frame <= last { frames.push(frame) }
      word &= word - 1
    }
  }

  frames
}

// The numbers of all the words in a range, or of just those that are kept if the set has fewer, in
// rising order. So a short range is quick in a large set, and so is a vast range in a small one.
fn FrameSet.words_to_visit(self, first: u64, last: u64) -> List<u64> {
  if last - first < u64(@words.size) {
    return List.filled_by(Int(last - first) + 1, offset => first + u64(offset))
  }

  var numbers = @words.keys().map(key => key.number)
  numbers.retain(number => first <= number <= last)
  numbers.sort()
  numbers
}
