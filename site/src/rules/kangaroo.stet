// How one kangaroo hops, falls and rests.
import ./dice { Die }
import ./fence { Fence, Post }

// `spring` is the die that was kept on the last hop, and there's none after a rest or a fall.
pub data Kangaroo { post: Post, last_rest: Post, spring: Die? }

pub fn resting_at(post: Post) -> Kangaroo { Kangaroo { post, last_rest: post, spring: none } }

pub fn Kangaroo.landing(self, die: Die) -> Post { @post + (@spring else 0) + die }

pub fn Kangaroo.after_hop(self, die: Die, fence: Fence) -> Kangaroo {
  post = @landing(die)
  if fence.is_ditch(post) { return resting_at(@last_rest) }
  Kangaroo { post, last_rest: @last_rest, spring: die }
}

// The number of posts that a fall would cost.
pub fn Kangaroo.stake(self) -> Int { @post - @last_rest }

// In how many of the 216 rolls all three dice lead to a ditch.
pub fn Kangaroo.doomed_rolls(self, fence: Fence) -> Int {
  bad_faces = dice.faces.count(die => fence.is_ditch(@landing(die)))
  bad_faces * bad_faces * bad_faces
}
