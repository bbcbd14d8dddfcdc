// The bytes of one block of passes. Each key is written as its distance from the one before, so a
// typical pass takes three bytes.
import leb128
import ./passes { Pass, is_set }

pub spec fn encoding(passes: [Pass]) -> [u8] { encoding_after(0, passes) }

// The bytes for these passes, when they follow one that has this key.
spec fn encoding_after(key: u64, passes: [Pass]) -> [u8] {
  claim result.size >= passes.size

  pass = passes.first() else return []
  leb128.encoding(max(pass.key - key, 0)) + (
    leb128.encoding(pass.shift)
      + (leb128.encoding(pass.number) + encoding_after(pass.key, passes[1..]))
  )
}

pub fn encode(passes: [Pass]) -> List<u8> {
  claim result == encoding(passes)

  var encoded = List<u8>(), key = u64(0)
  for at, pass in passes {
    invariant encoded + encoding_after(key, passes[at..]) == encoding(passes)

    leb128.put(edit encoded, pass.key - key)
    leb128.put(edit encoded, pass.shift)
    leb128.put(edit encoded, pass.number)
    key = pass.key
  }

  encoded
}

pub fn decode(encoded: [u8]) -> List<Pass>? {
  // A block reads back as it was written.
  claim every written: List<Pass> {
    if is_set(written) and encoded == encoding(written) { result == written }
  }

  var passes = List<Pass>(), key = u64(0), at = 0
  while at < encoded.size {
    invariant key == (passes.last()?.key else 0)
    invariant every written: List<Pass> {
      if is_set(written) and encoded == encoding(written) {
        passes.is_prefix_of(written)
          and encoded[at..] == encoding_after(key, written[passes.size..])
      }
    }

    key = try key.checked_add(try read_number(encoded, edit at))
    shift = try u32.of(try read_number(encoded, edit at))
    number = try u32.of(try read_number(encoded, edit at))
    passes.push(Pass { key, shift, number })
  }

  passes
}

inline fn read_number(encoded: [u8], edit at: Int) -> u64? {
  proved require 0 <= at <= encoded.size
  claim old at <= at <= encoded.size
  claim every n: u64 {
    if encoded[old at..].starts_with(leb128.encoding(n)) {
      result == n and at == old at + leb128.encoding(n).size
    }
  }

  leb128.read(encoded, edit at)
}
