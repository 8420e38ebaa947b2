// Why the vector code's tricks with bits find the same ports as a search would.
part of turns

spec fn is_steps_to_first(set: PortSet, start: Port, steps: Int) -> Bool {
  (steps < max_ports) == (set != no_ports)
    and (if 0 <= steps < max_ports { set.has((start + steps) % max_ports) })
    and every port: Port {
      if set.has(port) { steps <= steps_round(start, port) }
    }
}

proof fn rotating_finds_first(set: PortSet, start: Port, back: Port) {
  require back == (max_ports - start) % max_ports

  spec steps = set.bits().rotate_left(back).trailing_zeros()
  claim is_steps_to_first(set, start, steps)

  prove (steps < max_ports) == (set != no_ports) by bits
  prove if steps < max_ports { set.has((start + steps) % max_ports) } by bits
  prove every port: Port {
    if set.has(port) { steps <= steps_round(start, port) }
  } by bits
}

// The lanes in which three words hold the three bits of `number`, lowest first.
spec fn agreeing(a: u64, b: u64, c: u64, number: Int) -> u64 {
  require 0 <= number < 8

  (a ^ where_clear[0][number]) & (b ^ where_clear[1][number]) & (c ^ where_clear[2][number])
}

proof fn three_bits_agree(a: u64, b: u64, c: u64, number: Int, lane: Port) {
  require 0 <= number < 8
  claim PortSet(agreeing(a, b, c, number)).has(lane)
    == (number
      == Int(PortSet(a).has(lane)) + 2 * Int(PortSet(b).has(lane)) + 4 * Int(PortSet(c).has(lane)))
}

proof fn six_bits_agree(
  outputs: PortSet,
  a: u64,
  b: u64,
  c: u64,
  d: u64,
  e: u64,
  f: u64,
  source: u8,
  input: Port,
  lane: Port,
) {
  require source < 64
  require PortSet(a).has(lane) == (source & 1 != 0)
  require PortSet(b).has(lane) == (source & 2 != 0)
  require PortSet(c).has(lane) == (source & 4 != 0)
  require PortSet(d).has(lane) == (source & 8 != 0)
  require PortSet(e).has(lane) == (source & 16 != 0)
  require PortSet(f).has(lane) == (source & 32 != 0)
  claim PortSet(outputs.bits() & agreeing(a, b, c, input % 8) & agreeing(d, e, f, input / 8))
      .has(lane)
    == (outputs.has(lane) and source == input)

  three_bits_agree(a, b, c, input % 8, lane)
  three_bits_agree(d, e, f, input / 8, lane)
}
