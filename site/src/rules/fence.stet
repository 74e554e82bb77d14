// The ground that a race is run on.
import json { Json }

// Posts are counted from the start, which is post 0.
pub type Post = Size

pub type Fence { ditches: List<Bool> }
  // This names the field, because JSON's reader doesn't test a claim that calls Fence's methods.
  claim @ditches.size > 0 and not @ditches[0]

pub Fence is Json

// A sketch has a character for each post before the finish: "~" for a ditch and "." for firm
// ground.
pub fn Fence.new(sketch: Str) -> Fence {
  require sketch.size > 0 and sketch[0] != '~'
  claim result.finish() == sketch.size
  claim every post: Post {
    result.is_ditch(post) == (post < sketch.size and sketch[post] == '~')
  }

  Fence { ditches: sketch.bytes.map(mark => mark == '~') }
}

// Each span is a ditch's first post and its last. The start is firm, whatever they say.
pub fn Fence.with_ditches(finish: Post, spans: [(Int, Int)]) -> Fence {
  require finish > 0

  Fence {
    ditches: List.filled_by(
      finish,
      post => post > 0 and spans.any(span => span.0 <= post <= span.1),
    ),
  }
}

// The first kangaroo to reach this post, or to pass it, wins.
pub fn Fence.finish(self) -> Post { @ditches.size }

pub fn Fence.is_ditch(self, post: Post) -> Bool { post < @ditches.size and @ditches[post] }

pub fn Fence.switch(edit self, post: Post) {
  require 0 < post < @finish()
  claim @finish() == old @finish()
  claim every other: Post {
    (@is_ditch(other) != (old self).is_ditch(other)) == (other == post)
  }

  @ditches[post] = not @ditches[post]
}

// New ground is firm, and the ditches at or past the new finish are dropped.
pub fn Fence.with_finish(self, finish: Post) -> Fence {
  require finish > 0
  claim result.finish() == finish
  claim every post: Post { result.is_ditch(post) == (post < finish and @is_ditch(post)) }

  Fence { ditches: List.filled_by(finish, post => @is_ditch(post)) }
}

// Each unbroken stretch of ditch, as its first post and the number of posts that it covers.
pub fn Fence.ditch_spans(self) -> List<(Int, Int)> {
  // The spans leave out no ditch, and cover no firm ground.
  claim every post in 0..@finish() { @is_ditch(post) == covers(result, post) }
  claim every span in result { span.0 > 0 and span.1 > 0 and span.0 + span.1 <= @finish() }

  var spans = List<(Int, Int)>(), first = 0
  for post in 1..@finish() {
    spec open_from = if @is_ditch(post - 1) and @is_ditch(post) { first } else { post }

    invariant 0 <= open_from <= post and every wet in open_from..post { @is_ditch(wet) }
    invariant every seen in 0..@finish() {
      covers(spans, seen) == (seen < open_from and @is_ditch(seen))
    }

    if not @is_ditch(post) { continue }
    if not @is_ditch(post - 1) { first = post }
    if not @is_ditch(post + 1) { spans.push((first, post + 1 - first)) }
  }

  spans
}

spec fn covers(spans: [(Int, Int)], post: Int) -> Bool {
  any span in spans { span.0 <= post < span.0 + span.1 }
}

expect Fence(".~..~~~.~~").ditch_spans() == [(1, 1), (4, 3), (8, 2)]
