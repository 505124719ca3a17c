import sim

// Measures the heap memory that a value holds, as what it takes to copy the value.
pub fn bytes_held<T: Owned + Copy>(value: T) -> Int {
  var copied: T? = none
  bytes = sim.bytes_allocated(() => { copied = copy value })
  expect copied is not none
  bytes
}
