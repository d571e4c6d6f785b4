// A zone's passing schedules, each kept as a rank until it's printed.
import ./entry { Entry, merit_of, pass_of, place_of }
import ./family { Family }
import ./verdict { Pass }

// One batch's passes, sorted.
pub data Part { first_rank: Size, entries: List<Entry> }

pub data Ranked { rank: Size, pass: Pass }

pub data Listing { family: Frozen<Family>, parts: List<Part> }

// The first entry of a part that hasn't been read yet.
type Head { merit: Int, part: Size, at: Size }

inline fn is_before(a: Head, b: Head) -> Bool {
  a.merit < b.merit or (a.merit == b.merit and a.part < b.part)
}

// Merges the parts as it goes.
pub type Reader { parts: read List<Part>, heads: Heap<Head> }

pub fn Listing.shortest_first(self) -> Reader {
  var heads = List<Head>()
  for i, part in @parts {
    if part.entries.first() is some(first) {
      heads.push(Head { merit: merit_of(first), part: i, at: 0 })
    }
  }

  Reader { parts: @parts, heads: Heap.of(heads, is_before) }
}

pub Reader is Iterator {
  fn next(edit self) -> Ranked? {
    head = copy try @heads.peek()
    part = @parts[head.part]
    if part.entries.get(head.at + 1) is some(next) {
      @heads.replace_first(Head { ..head, merit: merit_of(next), at: head.at + 1 }, is_before)
    } else {
      @heads.pop(is_before)
    }

    entry = part.entries[head.at]
    Ranked { rank: part.first_rank + place_of(entry), pass: pass_of(entry) }
  }
}
