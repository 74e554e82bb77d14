// The ground that a race is run on.
import json { Json }

// Posts are counted from the start, which is post 0.
pub type Post = Size

// An unbroken stretch of ditch, from its first post to its last, which may be the same one.
pub data Ditch { key first: Int, last: Int }

pub fn Ditch.width(self) -> Int { @last - @first + 1 }

pub fn Ditch.has(self, post: Int) -> Bool { @first <= post <= @last }

pub type Fence { ditches: List<Bool> }
  // This names the field, because JSON's reader doesn't test a claim that calls Fence's methods.
  claim @ditches.size > 0 and not @ditches[0]

pub Fence is Json

// A sketch has a character for each post before the finish: "~" for a ditch and "." for firm
// ground.
pub fn Fence.new(sketch: Str) -> Fence {
  require sketch.size > 0 and sketch[0] != '~'
  claim result.finish() == sketch.size
  claim every post: Post {
    result.is_ditch(post) == (post < sketch.size and sketch[post] == '~')
  }

  Fence { ditches: sketch.bytes.map(mark => mark == '~') }
}

// The start is firm, even if one of the ditches covers it.
pub fn Fence.with_ditches(finish: Post, ditches: [Ditch]) -> Fence {
  require finish > 0

  Fence {
    ditches: List.filled_by(finish, post => post > 0 and ditches.any(ditch => ditch.has(post))),
  }
}

// The first kangaroo to reach this post, or to pass it, wins.
pub fn Fence.finish(self) -> Post { @ditches.size }

pub fn Fence.is_ditch(self, post: Post) -> Bool { post < @ditches.size and @ditches[post] }

pub fn Fence.switch(edit self, post: Post) {
  require 0 < post < @finish()
  claim @finish() == old @finish()
  claim every other: Post {
    (@is_ditch(other) != (old self).is_ditch(other)) == (other == post)
  }

  @ditches[post] = not @ditches[post]
}

// New ground is firm, and the ditches at or past the new finish are dropped.
pub fn Fence.with_finish(self, finish: Post) -> Fence {
  require finish > 0
  claim result.finish() == finish
  claim every post: Post { result.is_ditch(post) == (post < finish and @is_ditch(post)) }

  Fence { ditches: List.filled_by(finish, post => @is_ditch(post)) }
}

// They're in order from the start.
pub fn Fence.list_ditches(self) -> List<Ditch> {
  // The list leaves out no ditch, and covers no firm ground.
  claim every post in 0..@finish() { @is_ditch(post) == covers(result, post) }
  claim every ditch in result { 0 < ditch.first <= ditch.last < @finish() }

  var found = List<Ditch>(), first = 0
  for post in 1..@finish() {
    spec open_from = if @is_ditch(post - 1) and @is_ditch(post) { first } else { post }

    invariant 0 <= open_from <= post and every wet in open_from..post { @is_ditch(wet) }
    invariant every seen in 0..@finish() {
      covers(found, seen) == (seen < open_from and @is_ditch(seen))
    }

    if not @is_ditch(post) { continue }
    if not @is_ditch(post - 1) { first = post }
    if not @is_ditch(post + 1) { found.push(Ditch { first, last: post }) }
  }

  found
}

spec fn covers(ditches: [Ditch], post: Int) -> Bool {
  any ditch in ditches { ditch.first <= post <= ditch.last }
}

test "a fence lists each of its ditches whole, and in order" {
  ditches = Fence(".~..~~~.~~").list_ditches()
  expect ditches.map(ditch => (ditch.first, ditch.last)) == [(1, 1), (4, 6), (8, 9)]
  expect ditches.map(ditch => ditch.width()) == [1, 3, 2]
}
