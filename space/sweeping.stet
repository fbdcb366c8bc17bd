// Marks the public objects that are alive, and frees the rest.

part of space

// A collection marks a public object by clearing its bits in `used`, and the sweep sets them again.
// That saves a third bitmap. Every area has to be recorded first, or a dead object would come back
// when it is.
pub fn Space.mark(edit self, start: Int, size: Int) { @used.clear_range(start, start + size) }

pub fn Space.is_marked(self, public_granule: Int) -> Bool { not @used.has(public_granule) }

// Frees the public granules that aren't marked, and returns how many there were.
pub fn Space.sweep(edit self) -> Int {
  claim @public_granules == old @public_granules - result
  claim if (old self).has_sizes() { swept(old self, self) }
  claim if (old self).has_sizes() { result == (old self).unmarked_count() }

  var freed = 0
  for page in 0..@size_in_pages() {
    freed_before = freed
    for word in page * page_words..(page + 1) * page_words {
      invariant if (old self).has_sizes() { swept_up_to(old self, self, word, freed) }

      spec before = self
      proof if (old self).has_sizes() { word_counts(old @public.words, old @used.words, word) }

      // Skipping a word keeps the system from having to supply memory that the heap never used.
      public = @public.words[word]
      if public == 0 { continue }
      dead = public & @used.words[word]
      @used.words[word] ^= public
      @public.words[word] = public & ~dead
      freed += dead.count_ones()
      proof clearing_keeps_gaps(@pool, before.public, @public, word, dead)
    }

    if freed > freed_before { @pool.note_changed(page, @public) }
  }

  @public_granules -= freed
  proof if (old self).has_sizes() { swept_bits(old self, self, freed) }
  freed
}
