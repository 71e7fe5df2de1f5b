// The way to a table's stripes. Each operation is the Stripe's method of that name, under its lock.
//
// `locked port Stripes = Stripe` would be shorter, but a provider can't be lent to such a port. A
// restored table would then have to be copied, and take twice the memory.

part of snaptable

port Stripes {
  share_prefetcher(key: Int) -> Frozen<Prefetcher>
  table_id(key: Int) -> Int
  set_table_id(key: Int, table: Int)
  load(key: Int, table: Int, id: Int, edit value: [u8]) -> Bool fails NotHere
  store(key: Int, id: Int, edit value: [u8]) -> Bool
  latest_line(key: Int) -> Int
  cross(key: Int, drawn: Int)
  prepare(key: Int, snapshot: Header)
  collect(key: Int, edit ids: [Int], edit bytes: [u8]) -> Size
  find_needed(key: Int, edit slots: [Int]) -> Size
  slots_left(key: Int) -> (Size, Size)
  tally(key: Int) -> Tally
  release(key: Int, number: Int)
}

pub locked type LockedStripe { stripe: Stripe }

pub LockedStripe is Stripes {
  fn share_prefetcher(self, key: Int) -> Frozen<Prefetcher> { @stripe.share_prefetcher(key) }

  fn table_id(self, key: Int) -> Int { @stripe.table_id(key) }

  fn set_table_id(edit self, key: Int, table: Int) { @stripe.set_table_id(key, table) }

  fn load(self, key: Int, table: Int, id: Int, edit value: [u8]) -> Bool fails NotHere {
    @stripe.load(key, table, id, edit value)
  }

  fn store(edit self, key: Int, id: Int, edit value: [u8]) -> Bool {
    @stripe.store(key, id, edit value)
  }

  fn latest_line(self, key: Int) -> Int { @stripe.latest_line(key) }

  fn cross(edit self, key: Int, drawn: Int) { @stripe.cross(key, drawn) }

  fn prepare(edit self, key: Int, snapshot: Header) { @stripe.prepare(key, snapshot) }

  fn collect(edit self, key: Int, edit ids: [Int], edit bytes: [u8]) -> Size {
    @stripe.collect(key, edit ids, edit bytes)
  }

  fn find_needed(self, key: Int, edit slots: [Int]) -> Size { @stripe.find_needed(key, edit slots) }

  fn slots_left(self, key: Int) -> (Size, Size) { @stripe.slots_left(key) }

  fn tally(self, key: Int) -> Tally { @stripe.tally(key) }

  fn release(edit self, key: Int, number: Int) { @stripe.release(key, number) }
}
