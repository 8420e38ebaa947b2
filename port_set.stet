// Sets of ports, each held in one word.

import masks

pub const max_ports = 64

pub type Port = Int where 0 <= it < max_ports

// A port for each port on the other side, small enough that vector code takes them all at once.
pub type PortByte = u8 where it < max_ports
pub type PortBytes = [PortByte; max_ports]

// It's a number and not a record, so that loops over arrays of them are vectorized.
pub type PortSet = distinct u64
pub type PortSets = [PortSet; max_ports]

pub const no_ports = PortSet(0)

pub inline fn PortSet.of(has: fn(Port) -> Bool) -> PortSet {
  claim every port: Port { result.has(port) == has(port) }

  PortSet(masks.bitmask_x64(port => has(port)))
}

// The ports below `count`.
pub fn PortSet.below(count: Int) -> PortSet {
  require 1 <= count <= max_ports
  claim every port: Port { result.has(port) == (port < count) }

  PortSet(u64.max_value() >> (max_ports - count))
}

pub fn PortSet.only(port: Port) -> PortSet {
  claim every other: Port { result.has(other) == (other == port) }

  PortSet(1) << port
}

pub fn PortSet.bits(self) -> u64 { u64(self) }

pub fn PortSet.has(self, port: Port) -> Bool { (self >> port) & 1 == 1 }

pub fn PortSet.is_empty(self) -> Bool {
  claim result == every port: Port { not @has(port) } by bits

  self == no_ports
}

pub fn PortSet.count(self) -> Int { @bits().count_ones() }

// How many members it has, as proofs count them.
pub spec fn PortSet.size(self) -> Int {
  claim 0 <= result <= max_ports
  claim (result == 0) == @is_empty()

  range_list(0, max_ports).count(port => @has(port))
}

pub proof fn grows(set: PortSet, larger: PortSet, added: Port) {
  require every port: Port {
    if set.has(port) { larger.has(port) }
  }

  require larger.has(added) and not set.has(added)
  claim set.size() < larger.size()

  spec ports = range_list(0, max_ports)
  count_differs_at(ports, added, port => set.has(port), port => set.has(port) or port == added)
}

pub fn PortSet.add(edit self, port: Port) {
  claim every other: Port { @has(other) == (other == port or (old self).has(other)) }

  self |= PortSet(1) << port
}

// Takes no branch, so it suits a condition that's hard to predict.
pub fn PortSet.add_if(edit self, port: Port, condition: Bool) {
  claim every other: Port {
    @has(other) == ((other == port and condition) or (old self).has(other))
  }

  self |= PortSet(u64(condition) << port)
}

pub fn PortSet.remove(edit self, port: Port) {
  claim every other: Port { @has(other) == (other != port and (old self).has(other)) }

  self &= ~(PortSet(1) << port)
}

pub fn PortSet.intersection(self, other: PortSet) -> PortSet {
  claim every port: Port { result.has(port) == (@has(port) and other.has(port)) }

  self & other
}

pub fn PortSet.union(self, other: PortSet) -> PortSet {
  claim every port: Port { result.has(port) == (@has(port) or other.has(port)) }

  self | other
}

pub fn PortSet.without(self, other: PortSet) -> PortSet {
  claim every port: Port { result.has(port) == (@has(port) and not other.has(port)) }

  self & ~other
}

// This set or an empty one, with no branch.
pub fn PortSet.only_if(self, condition: Bool) -> PortSet {
  claim result == if condition { self } else { no_ports }

  self & PortSet(0 -% u64(condition))
}

// Removes the lowest member, and returns it.
pub fn PortSet.take_first(edit self) -> Port {
  require not @is_empty()
  claim (old self).has(result) and @bits() < (old self).bits()
  claim every other: Port { @has(other) == (other != result and (old self).has(other)) }

  port = @bits().trailing_zeros()
  self &= self - 1
  port
}

// The member that a rotating priority picks: the first at or after `start`, going round from the
// last port to port 0.
pub fn PortSet.first_from(self, start: Port) -> Port {
  require not @is_empty()
  claim @has(result) by bits
  claim every port: Port {
    if @has(port) { steps_round(start, result) <= steps_round(start, port) }
  } by bits

  (start + @bits().rotate_right(start).trailing_zeros()) & (max_ports - 1)
}

// The members, in rising order. It keeps its own word, so a loop may change the set.
pub fn PortSet.members(self) -> Members { Members { left: self } }

pub type Members { pub readonly left: PortSet }

pub Members is Iterator {
  fn next(edit self) -> Port? {
    claim (result is none) == (old @left).is_empty()
    claim result is none or @left.bits() < (old @left).bits()
    claim if result is some(port) {
      (old @left).has(port) and every other: Port {
        @left.has(other) == (other != port and (old @left).has(other))
      }
    }

    claim if result is some(port) {
      every other: Port {
        if @left.has(other) { port < other }
      }
    }

    if @left.is_empty() { return none }
    port = @left.bits().trailing_zeros()
    @left &= @left - 1
    port
  }
}

// The port after this one, going round. A smaller switch can go round all 64 too, since the ports
// that it lacks are in none of its sets.
pub fn after(port: PortByte) -> PortByte { (port + 1) & (max_ports - 1) }

// How many ports a priority passes on its way from one to another.
pub spec fn steps_round(from: Int, to: Int) -> Int {
  if to >= from { to - from } else { to - from + max_ports }
}
