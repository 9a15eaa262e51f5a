// When each busy core next needs the kernel.
//
// This is a tournament tree. Each entry packs a time above a core's number, so one `min` picks the
// earlier time and breaks a tie in favor of the lower core, with no branch to mispredict.

import ./machine { CoreId }

const idle = u64.max_value()

// Node 1 is the root, node n's children are 2n and 2n + 1, and core c is at first_leaf + c.
pub type Agenda { nodes: [u64; 128], first_leaf: Int } where 1 <= first_leaf <= 64

pub fn Agenda.new(core_count: Int) -> Agenda {
  require 1 <= core_count <= 64

  Agenda { nodes: [idle; 128], first_leaf: 1 << (core_count - 1).bit_width() }
}

// Returns the earliest time and its core, or none if every core is idle.
pub fn Agenda.first(self) -> (Int, CoreId)? {
  entry = @nodes[1]
  if entry == idle { none } else { (Int(entry >> 6), Int(entry & 63)) }
}

pub fn Agenda.is_idle(self, core: CoreId) -> Bool { @nodes[@first_leaf + core] == idle }

pub fn Agenda.set(edit self, core: CoreId, time: Int) {
  require 0 <= time < 1 << 57

  @store(core, (u64(time) << 6) | u64(core))
}

pub fn Agenda.set_idle(edit self, core: CoreId) { @store(core, idle) }

fn Agenda.store(edit self, core: CoreId, entry: u64) {
  var node = @first_leaf + core, winner = entry
  @nodes[node] = winner
  while node > 1 {
    winner = min(winner, @nodes[node ^ 1])
    node >>= 1
    @nodes[node] = winner
  }
}
