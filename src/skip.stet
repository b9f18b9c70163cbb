// The lines that aren't part of the survey.

// A log may have millions of lines, so a name is looked up, and not tried against each pattern.
pub type Skip {
  patterns: List<Text> = [],
  names: Set<List<u8>> = Set(),
  prefixes: Set<List<u8>> = Set(),
  prefix_sizes: Set<Size> = Set(),
}

// A pattern is a line's whole name, or the start of one and then `*`.
pub fn Skip.new(patterns: [Text]) -> Skip {
  var skip = Skip { patterns }
  for pattern in patterns {
    if pattern.bytes.strip_suffix("*") is some(prefix) {
      skip.prefixes.add(prefix)
      skip.prefix_sizes.add(prefix.size)
    } else {
      skip.names.add(pattern.bytes)
    }
  }

  skip
}

pub inline fn Skip.has(self, name: [u8]) -> Bool {
  // Without --skip, no name is hashed.
  if @patterns.is_empty() { return false }
  @names.has(name) or @prefix_sizes.any(size => size <= name.size and @prefixes.has(name[..size]))
}

// Returns the first pattern that matches none of the lines.
pub fn Skip.first_unmatched(self, lines: [Text]) -> Text? {
  var unmatched = Set.of(@patterns)
  for line in lines {
    if unmatched.is_empty() { break }
    _ = unmatched.swap_remove(line)
    for size in @prefix_sizes { _ = unmatched.swap_remove("{line.first_bytes(size)}*") }
  }

  @patterns.first_where(pattern => unmatched.has(pattern))
}
