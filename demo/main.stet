// Three virtual machines have nearly the same page, and then the first one loses it.
import twinstore { Address, Store, page_size }

fn page_for(host_name: Str) -> List<u8> {
  var page = concat(["hostname={host_name}\n"])
  for line in 0..page_size { page.extend("route {line} via 10.0.{line * 7 % 256}.1\n") }
  page.truncate(page_size)
  page
}

fn write(edit store: Store, address: Address, host_name: Str) {
  placement = store.write(address, page_for(host_name))
  Console.print("machine {address.machine}: {placement.form}, {placement.size} bytes")
}

fn main() {
  var store = Store.new(Random.bytes(8).load_le64(0))
  write(edit store, Address { machine: 1, frame: 40 }, "web-1")
  write(edit store, Address { machine: 2, frame: 77 }, "web-2")
  write(edit store, Address { machine: 3, frame: 12 }, "web-2")

  // The other machines' patch was made against this page, so it's promoted to a whole one.
  _ = store.remove(Address { machine: 1, frame: 40 })
  Console.print("without machine 1: {store.counts()}")

  var page = [u8(0); page_size]
  if store.read(Address { machine: 3, frame: 12 }, edit page) {
    Console.print("machine 3 reads: {page.cut('\n').0.utf8_lossy()}")
  }

  // Room is taken 32 KiB or more at a time, so a store this small is mostly unused room.
  memory = store.memory()
  Console.print("{memory.total()} bytes held: {memory}")
}
