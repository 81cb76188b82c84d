// Where some numbers are heading, judging by their last two steps. This is the extrapolation of
// Varadhan and Roland's SQUAREM.

pub type Course { tracks: List<Track> }

// One number's first step, and how much its second differs from that.
data Track { start: F64, step: F64, bend: F64 }

pub fn Course.new(start: [F64], once: [F64], twice: [F64]) -> Course {
  require start.size == once.size == twice.size

  tracks = List.filled_by(start.size, at => {
    step = once[at] - start[at]
    Track { start: start[at], step, bend: twice[at] - once[at] - step }
  })

  Course { tracks }
}

// Returns the length of the leap to where the steps would end, if each shrank by the same factor.
pub fn Course.length(self) -> F64 {
  (@tracks.sum(track => track.step.powi(2)) / @tracks.sum(track => track.bend.powi(2))).sqrt()
}

// Returns the numbers after a leap from the start. One of length 1 is just the two steps.
pub fn Course.after(self, length: F64) -> List<F64> {
  @tracks.map(track => track.start + 2.0 * length * track.step + length * length * track.bend)
}
