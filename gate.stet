// What the whole table agrees on. All threads share its one lock, so a transaction stays away from
// it whenever it can.

import ./snaptable { Layout }

internal port type Coordinator { shape: Layout }

internal fn Coordinator.new(shape: Layout) -> Coordinator { Coordinator { shape } }

internal fn Coordinator.layout(self) -> Layout { @shape }
