// A zone's passing schedules, each kept as a rank until it's printed.
import sorted/numbers
import ./entry { Entry, merit_of, pass_of, place_of }
import ./family { Family }
import ./verdict { Pass }

pub data Ranked { rank: Size, pass: Pass }

// One batch's passes.
pub type Part { pub readonly first_rank: Size, pub readonly entries: List<Entry> }
  claim every j in 0..@entries.size {
    every i in 0..j { @entries[i] <= @entries[j] }
  }

pub fn Part.new(first_rank: Size, take entries: List<Entry>) -> Part {
  claim result.first_rank == first_rank and is_permutation(result.entries, old entries)

  numbers.sort_u64s(edit entries)
  Part { first_rank, entries }
}

pub spec fn Part.has(self, ranked: Ranked) -> Bool {
  any entry in @entries {
    @first_rank + place_of(entry) == ranked.rank and identical(pass_of(entry), ranked.pass)
  }
}

pub data Listing { family: Frozen<Family>, parts: List<Part> }

pub spec fn Listing.has(self, ranked: Ranked) -> Bool {
  any part in @parts { part.has(ranked) }
}

pub fn Listing.shortest(self) -> Ranked? {
  // The shortest is in the list, and none in the list is shorter.
  claim if result is some(best) { @has(best) }
  claim every other: Ranked {
    if @has(other) {
      result is some(best) and best.pass.minutes <= other.pass.minutes
    }
  }

  var reader = @shortest_first()
  reader.next()
}

// The first entry of a part that hasn't been read yet.
type Head { merit: Int, part: Size, at: Size }

inline fn is_before(a: Head, b: Head) -> Bool {
  a.merit < b.merit or (a.merit == b.merit and a.part < b.part)
}

spec fn is_head(parts: [Part], done: [Size], head: Head) -> Bool {
  head.part < parts.size
    and done.get(head.part) == head.at
    and head.at < parts[head.part].entries.size
    and head.merit == merit_of(parts[head.part].entries[head.at])
}

// Merges the parts as it goes. `done` is how many of each part's entries it has read.
pub type Reader { parts: read List<Part>, heads: Heap<Head>, done: ProofOnly<List<Size>> }
  claim @done.size == @parts.size
  claim is_heap(@heads.items(), is_before)
  claim every head: Head {
    @heads.items().count_of(head) == Int(is_head(@parts, @done, head))
  }

pub fn Listing.shortest_first(self) -> Reader {
  claim identical(result.parts, @parts) and every count in result.done { count == 0 }

  spec done = @parts.map(_ => Size(0))
  var heads = List<Head>()
  for i, part in @parts {
    invariant every head: Head {
      heads.count_of(head) == Int(head.part < i and is_head(@parts, done, head))
    }

    if part.entries.first() is some(first) {
      heads.push(Head { merit: merit_of(first), part: i, at: 0 })
    }
  }

  Reader { parts: @parts, heads: Heap.of(heads, is_before), done: proof_only(done) }
}

// A part's first entry that hasn't been read.
spec fn Reader.next_in(self, part: Int) -> Entry? {
  (try @parts.get(part)).entries.get(try @done.get(part))
}

// No entry that's left has a lower merit than this one, and none in an earlier part has the same.
spec fn Reader.leads(self, part: Int, entry: Entry) -> Bool {
  every i, other_part in @parts {
    every at, other in other_part.entries {
      if @done.get(i) is some(done) and at >= done {
        merit_of(entry) < merit_of(other) or (merit_of(entry) == merit_of(other) and part <= i)
      }
    }
  }
}

pub Reader is Iterator {
  fn next(edit self) -> Ranked? {
    // Each entry is read once, best first, and the reading only ends when none is left.
    claim identical(@parts, old @parts)
    claim if result is none {
      every i in 0..@parts.size { (old self).next_in(i) is none }
    }

    claim if result is some(ranked) {
      any i in 0..@parts.size {
        (old self).next_in(i) is some(entry)
          and (old self).leads(i, entry)
          and ranked.rank == @parts[i].first_rank + place_of(entry)
          and identical(ranked.pass, pass_of(entry))
          and @done == (old @done).with_item_at(i, (old @done)[i] + 1)
      }
    }

    prove every i in 0..@parts.size {
      if @next_in(i) is some(entry) {
        @heads.items().count_of(Head { merit: merit_of(entry), part: i, at: @done[i] }) == 1
      }
    }

    head = copy try @heads.peek()
    prove @heads.items().count_of(head) == 1
    part = @parts[head.part]
    if part.entries.get(head.at + 1) is some(next) {
      @heads.replace_first(Head { ..head, merit: merit_of(next), at: head.at + 1 }, is_before)
    } else {
      @heads.pop(is_before)
    }

    @done = proof_only(@done.with_item_at(head.part, head.at + 1))
    entry = part.entries[head.at]
    Ranked { rank: part.first_rank + place_of(entry), pass: pass_of(entry) }
  }
}
