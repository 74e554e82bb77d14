// The ground that a race is run on.

// Posts are counted from the start, which is post 0.
pub type Post = Size

pub type Fence { ditches: List<Bool> }
  claim @finish() > 0 and not @is_ditch(0)

// A sketch has a character for each post before the finish: "~" for a ditch and "." for firm
// ground.
pub fn Fence.new(sketch: Str) -> Fence {
  require sketch.size > 0 and sketch[0] != '~'

  Fence { ditches: sketch.bytes.map(mark => mark == '~') }
}

// The first kangaroo to reach this post, or to pass it, wins.
pub fn Fence.finish(self) -> Post { @ditches.size }

pub fn Fence.is_ditch(self, post: Post) -> Bool { post < @ditches.size and @ditches[post] }
