// The facts that the arbiter's steps keep, from which the claims of `match_ports` follow.
part of arbiter

spec fn Pairing.is_sound(self, requests: Requests) -> Bool {
  @serves_requests(requests)
    and @offers_one_cell(requests)
    and @busy_inputs_send()
    and @overlooks_nothing(requests)
}

// A paired output was requested by its input, and is no longer open.
spec fn Pairing.serves_requests(self, requests: Requests) -> Bool {
  every output: Port {
    if @matching.outputs.has(output) {
      requests.has(@matching.source[output], output) and not @open_outputs.has(output)
    }
  }
}

// Whether the output takes the input's cell, or would if it granted that input.
spec fn Pairing.suits(self, input: Port, output: Port) -> Bool {
  @matching.pairs_up(input, output) or @on_offer[output].has(input)
}

spec fn Pairing.offers_one_cell(self, requests: Requests) -> Bool {
  every input: Port, a: Port, b: Port {
    if @suits(input, a) and @suits(input, b) {
      not @idle_inputs.has(input) and requests.same_cell(input, a, b)
    }
  }
}

spec fn Pairing.busy_inputs_send(self) -> Bool {
  every input: Port { @idle_inputs.has(input) or @matching.uses_input(input) }
}

// An idle output is closed only when no idle input requests it.
spec fn Pairing.overlooks_nothing(self, requests: Requests) -> Bool {
  every input: Port, output: Port {
    if requests.has(input, output) and @idle_inputs.has(input) {
      @open_outputs.has(output) or @matching.outputs.has(output)
    }
  }
}

// Each unanswered grant is to one of `inputs`, from an open output that it requested, and is that
// output's only one.
spec fn Pairing.grants_are_for(self, requests: Requests, inputs: PortSet) -> Bool {
  (every input: Port, output: Port {
    if @grants[input].has(output) {
      inputs.has(input) and @open_outputs.has(output) and requests.has(input, output)
    }
  })
    and every a: Port, b: Port, output: Port {
      if @grants[a].has(output) and @grants[b].has(output) { a == b }
    }
}
