// When each busy core next needs the kernel.
//
// This is a tournament tree. Each entry packs a time above a core's number, so one `min` picks the
// earlier time and breaks a tie in favor of the lower core, with no branch to mispredict.

import ./machine { CoreId }

const idle = u64.max_value()

// Node 1 is the root, node n's children are 2n and 2n + 1, and core c is at first_leaf + c.
pub type Agenda { nodes: [u64; 128], first_leaf: Int } where 1 <= first_leaf <= 64
  claim every node in 1..@first_leaf { @nodes[node] == min(@nodes[2 * node], @nodes[2 * node + 1]) }
  claim every method { @first_leaf == old @first_leaf }

pub spec fn Agenda.has_room_for(self, core_count: Int) -> Bool { core_count <= @first_leaf }

pub fn Agenda.new(core_count: Int) -> Agenda {
  require 1 <= core_count <= 64
  claim result.has_room_for(core_count)

  Agenda { nodes: [idle; 128], first_leaf: 1 << (core_count - 1).bit_width() }
}

// Returns the earliest time and its core, or none if every core is idle.
pub fn Agenda.first(self) -> (Int, CoreId)? {
  claim if result is none {
    every core in 0..64 {
      if @has_room_for(core + 1) { @is_idle(core) }
    }
  }

  entry = @nodes[1]
  if entry == idle { none } else { (Int(entry >> 6), Int(entry & 63)) }
}

pub fn Agenda.is_idle(self, core: CoreId) -> Bool { @nodes[@first_leaf + core] == idle }

pub fn Agenda.set(edit self, core: CoreId, time: Int) {
  require 0 <= time < 1 << 57
  proved require @has_room_for(core + 1)
  claim not @is_idle(core) and @keeps_others(old self, core)

  @store(core, (u64(time) << 6) | u64(core))
}

pub fn Agenda.set_idle(edit self, core: CoreId) {
  proved require @has_room_for(core + 1)
  claim @is_idle(core) and @keeps_others(old self, core)

  @store(core, idle)
}

fn Agenda.store(edit self, core: CoreId, entry: u64) {
  proved require @has_room_for(core + 1)
  claim @nodes[@first_leaf + core] == entry and @keeps_others(old self, core)

  var node = @first_leaf + core, winner = entry
  @nodes[node] = winner
  while node > 1 {
    invariant 1 <= node < 2 * @first_leaf
      and winner == @nodes[node]
      and @nodes[@first_leaf + core] == entry
    invariant every other in 0..64 {
      other == core or @nodes[@first_leaf + other] == (old @nodes)[@first_leaf + other]
    }

    invariant every other in 1..@first_leaf {
      other == node / 2 or @nodes[other] == min(@nodes[2 * other], @nodes[2 * other + 1])
    }

    winner = min(winner, @nodes[node ^ 1])
    node >>= 1
    @nodes[node] = winner
  }
}

pub spec fn Agenda.keeps_others(self, before: Agenda, core: CoreId) -> Bool {
  every other in 0..64 {
    other == core or @nodes[@first_leaf + other] == before.nodes[before.first_leaf + other]
  }
}
