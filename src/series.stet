// From each of its steps, a pattern gives an endless series of gaps. These are kept sorted, so the
// one that fits some gaps furthest is next to where those would be sorted.
import parallel

pub type Series {
  doubled: List<u16>,  // Each pattern twice, so that any turn of it is in one piece.
  sorted: List<Turn>,
}

// One turn of a pattern, from one of its steps. It begins at `start` in `doubled`.
data Turn { pattern: u16, phase: u8, length: u16, start: u32 }

// The first `count` gaps follow a pattern, from its step `phase`.
pub data Fit { pattern: Size, phase: Size, count: Size }

pub fn Series.new(patterns: [List<u16>]) -> Series {
  var doubled = List<u16>(), sorted = List<Turn>()
  for pattern, gaps in patterns {
    for phase in 0..gaps.size {
      start = u32(doubled.size + phase)
      sorted.push(Turn { pattern: u16(pattern), phase: u8(phase), length: u16(gaps.size), start })
    }

    doubled.extend(gaps.repeat(2))
  }

  parallel.sort_with(edit sorted, (a, b) => is_before(a.gaps_in(doubled), b.gaps_in(doubled)))
  Series { doubled, sorted }
}

// Two series are in the same order as their turns are when each is followed by the other.
fn is_before(first: [u16], second: [u16]) -> Bool {
  (a, b) = (first + second, second + first)
  count = a.common_prefix(b).size
  count < a.size and a[count] < b[count]
}

inline fn Turn.gaps_in(self, doubled: [u16]) -> [u16] { doubled[@start..][..@length] }

pub fn Series.remove(edit self, pattern: Size) { @sorted.retain(turn => turn.pattern != pattern) }

// Returns the series that begins with the most of these gaps, if any begins with the first. It
// passes over those of the pattern `without`.
pub simd fn Series.longest(self, gaps: [u16], without: Size?) -> Fit? {
  place = @sorted.partition_point(turn => {
    (count, next_gap) = follow(turn.gaps_in(@doubled), gaps)
    count < gaps.size and next_gap < gaps[count]
  })

  below = @sorted[..place].find_last_where(turn => Int(turn.pattern) != without)
  above = @sorted[place..].find_where(turn => Int(turn.pattern) != without).map(i => place + i)
  var longest: Fit? = none
  for neighbor in [below, above] {
    turn = @sorted[neighbor else continue]
    count = follow(turn.gaps_in(@doubled), gaps).0
    if count > (longest?.count else 0) {
      longest = Fit { pattern: turn.pattern, phase: turn.phase, count }
    }
  }

  longest
}

// Returns how many of the gaps a series begins with, and the gap that it gives next.
inline fn follow(turn: [u16], gaps: [u16]) -> (Size, u16) {
  in_turn = turn.common_prefix(gaps).size
  if in_turn < turn.size { return (in_turn, turn[in_turn]) }

  // From here on, the gaps fit for as long as they repeat themselves.
  again = gaps.common_prefix(gaps[turn.size..]).size
  (turn.size + again, gaps[again])
}
