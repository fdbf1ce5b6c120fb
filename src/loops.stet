// What it means for a call to ring, and the lemmas about loops. Only proofs use this module.

// A call to the line comes to rest within this many hops, and doesn't pass through `avoiding`.
pub spec fn rings(forwards: SpecMap<Text, Text>, line: Text, hops: Int, avoiding: Text?) -> Bool {
  if hops < 0 or line == avoiding { return false }
  next = forwards.get(line) else return true
  rings(forwards, next, hops - 1, avoiding)
}

// Where a call to the line has got to after this many hops.
pub spec fn line_after(forwards: SpecMap<Text, Text>, line: Text, hops: Int) -> Text {
  if hops <= 0 { return line }
  next = forwards.get(line) else return line
  line_after(forwards, next, hops - 1)
}

// A number can safely be forwarded to any line that rings without passing through it.
pub proof fn no_new_loops(forwards: SpecMap<Text, Text>, number: Text, to: Text, size: Int) {
  require rings(forwards, to, size, number)
  claim rings(forwards.with_entry(number, to), number, size + 1, none)
  claim every line: Text, hops: Int {
    if rings(forwards, line, hops, none) {
      rings(forwards.with_entry(number, to), line, hops + size + 1, none)
    }
  } by {
    still_rings(forwards, number, to, size, line, hops)
  }

  is_unaffected(forwards, number, to, to, size, size)
}

// A call that doesn't pass through the number goes as it did before, and spare hops do no harm.
proof fn is_unaffected(
  forwards: SpecMap<Text, Text>,
  number: Text,
  to: Text,
  line: Text,
  hops: Int,
  more: Int,
) {
  claim if rings(forwards, line, hops, number) and hops <= more {
    rings(forwards.with_entry(number, to), line, more, none)
  }

  if hops >= 0 and forwards.get(line) is some(next) {
    is_unaffected(forwards, number, to, next, hops - 1, more - 1)
  }
}

// Any other call goes as it did until it reaches the number, and then follows the new target.
proof fn still_rings(
  forwards: SpecMap<Text, Text>,
  number: Text,
  to: Text,
  size: Int,
  line: Text,
  hops: Int,
) {
  require rings(forwards, to, size, number)
  claim if rings(forwards, line, hops, none) {
    rings(forwards.with_entry(number, to), line, hops + size + 1, none)
  }

  is_unaffected(forwards, number, to, to, size, hops + size)
  if hops >= 0 and forwards.get(line) is some(next) {
    still_rings(forwards, number, to, size, next, hops - 1)
  }
}

// A call that rings never comes back to its first line, so the rest of it can do without that one.
pub proof fn needs_one_hop_per_line(forwards: SpecMap<Text, Text>, line: Text, hops: Int) {
  claim if rings(forwards, line, hops, none) { rings(forwards, line, forwards.size(), none) }
  decreases hops

  if hops > 0 and rings(forwards, line, hops, none) and forwards.get(line) is some(next) {
    if rings(forwards, line, hops - 1, none) {
      needs_one_hop_per_line(forwards, line, hops - 1)
    } else {
      avoids_slower_line(forwards, line, next, hops - 1, hops - 1)
      does_without(forwards, line, next, hops - 1, hops - 1)
      needs_one_hop_per_line(forwards.without(line), next, hops - 1)
      does_without(forwards, line, next, hops - 1, forwards.size() - 1)
    }
  }
}

// A call doesn't pass through a line that would take longer to ring than it does.
proof fn avoids_slower_line(
  forwards: SpecMap<Text, Text>,
  slower: Text,
  line: Text,
  hops: Int,
  more: Int,
) {
  require hops <= more and not rings(forwards, slower, more, none)
  claim if rings(forwards, line, hops, none) { rings(forwards, line, hops, slower) }

  can_spare_hops(forwards, line, hops, more)
  if hops >= 0 and forwards.get(line) is some(next) {
    avoids_slower_line(forwards, slower, next, hops - 1, more)
  }
}

proof fn can_spare_hops(forwards: SpecMap<Text, Text>, line: Text, hops: Int, more: Int) {
  claim if rings(forwards, line, hops, none) and hops <= more { rings(forwards, line, more, none) }

  if hops >= 0 and forwards.get(line) is some(next) {
    can_spare_hops(forwards, next, hops - 1, more - 1)
  }
}

// A call takes just as many hops without a line that it doesn't pass through.
proof fn does_without(
  forwards: SpecMap<Text, Text>,
  unused: Text,
  line: Text,
  hops: Int,
  limit: Int,
) {
  claim if rings(forwards, line, hops, unused) {
    rings(forwards.without(unused), line, limit, none) == rings(forwards, line, limit, none)
      and rings(forwards, line, hops, none)
  }

  if hops >= 0 and forwards.get(line) is some(next) {
    does_without(forwards, unused, next, hops - 1, limit - 1)
  }
}
