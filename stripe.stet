// One separately locked part of the table.
//
// The first parameter of each operation picks the stripe, modulo the number of stripes. So a
// record's id picks the stripe that holds it, and the id's higher bits are its *slot* there.

import ./snaptable { Layout }

internal port type Stripe { record_size: Size, id_shift: Int, bytes: List<u8> }

internal fn Stripe.new(layout: Layout, index: Size) -> Stripe {
  slots = (layout.records + layout.stripes - 1 - index) / layout.stripes
  Stripe {
    record_size: layout.record_size,
    id_shift: layout.stripes.trailing_zeros(),
    bytes: List.filled(slots * layout.record_size, u8(0)),
  }
}

internal fn Stripe.load(self, id: Int, edit value: [u8]) {
  value.copy_from(@bytes.chunk(id >> @id_shift, @record_size))
}

internal fn Stripe.store(edit self, id: Int, value: [u8]) {
  @bytes.chunk(id >> @id_shift, @record_size).copy_from(value)
}
