// Searches for many texts at once, by their first bytes.

pub const prefix_bytes = 6

pub type Search { by_prefix: Map<List<u8>, Set<Text>>, pub readonly texts: ProofOnly<List<Text>> }
  claim every text in @texts { is_indexed(@by_prefix, text) }
  claim every _, candidates in @by_prefix {
    every text in candidates { @texts.has(text) }
  }

spec fn is_indexed(by_prefix: Map<List<u8>, Set<Text>>, text: Str) -> Bool {
  text.size >= prefix_bytes
    and by_prefix.get(text.bytes[..prefix_bytes]) is some(candidates)
    and candidates.has(text)
}

pub fn Search.new(texts: [Text]) -> Search {
  proved require every text in texts { text.size >= prefix_bytes }
  claim result.texts == texts

  var by_prefix = Map<List<u8>, Set<Text>>()
  for text in texts {
    by_prefix.get_or_insert(text.bytes[..prefix_bytes], Set()).add(text)
  }

  Search { by_prefix, texts: proof_only(texts) }
}

pub fn Search.finds_any_in(self, value: [u8]) -> Bool {
  claim result == any text in @texts { value.contains(text) }

  for start in 0..value.size - prefix_bytes + 1 {
    // No text begins before `start`, since it would have been among that position's candidates.
    invariant every text in @texts {
      every at in 0..start { not appears_at(value, text, at) }
    }

    prove every text in @texts {
      if value[start..].starts_with(text) { appears_at(value, text, start) }
    }

    candidates = @by_prefix.get(value[start..start + prefix_bytes]) else continue
    if candidates.any(candidate => value[start..].starts_with(candidate)) { return true }
  }

  false
}
