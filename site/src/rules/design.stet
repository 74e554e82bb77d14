// A fence of someone's own, and the rules that it has to keep.
import json { Json }
import unicode
import ./course
import ./fence { Ditch, Fence, Post }

pub const fewest_posts = 20
pub const most_posts = 100
pub const longest_name = 24

// A hop from a rest covers six posts at most.
pub const widest_ditch = 5

pub type Length = Int where fewest_posts <= it <= most_posts

// The rules are on the type, so they hold for one that's read from a save too.
pub data Design { name: Text, fence: Fence }
  where is_allowed(fence) and fits_as_name(name) and not is_standard_name(name)

pub Design is Json { is_saved = true }

pub fn is_allowed(fence: Fence) -> Bool {
  claim result == (20 <= fence.finish() <= 100 and has_no_six_ditches_in_a_row(fence))

  var width = 0
  for post in 0..fence.finish() {
    invariant 0 <= width <= 5
      and every wet in post - width..post { wet >= 0 and fence.is_ditch(wet) }
    invariant post == 0 or (width < post and not fence.is_ditch(post - width - 1))

    width = if fence.is_ditch(post) { width + 1 } else { 0 }
    if width > widest_ditch {
      prove starts_six_ditches(fence, post - 5)
      return false
    }
  }

  Length.of(fence.finish()) is not none
}

spec fn has_no_six_ditches_in_a_row(fence: Fence) -> Bool {
  every first in 0..fence.finish() - 5 { not starts_six_ditches(fence, first) }
}

spec fn starts_six_ditches(fence: Fence, first: Int) -> Bool {
  every post in first..first + 6 { 0 <= post < fence.finish() and fence.is_ditch(post) }
}

// Some hop from this rest lands further on, and so does one from a rest there, all the way home.
pub spec fn can_get_home(fence: Fence, post: Post) -> Bool {
  decreases fence.finish() + 6 - post

  if post >= fence.finish() { return true }
  any die in 1..=6 {
    not fence.is_ditch(post + die) and can_get_home(fence, post + die)
  }
}

pub proof fn strands_nobody(fence: Fence, post: Post) {
  require is_allowed(fence)
  claim can_get_home(fence, post)
  decreases fence.finish() + 6 - post

  if post < fence.finish() {
    // One of the next six posts is firm, and home can be reached from each of them.
    prove not starts_six_ditches(fence, post + 1)
    prove every die in 1..=6 { can_get_home(fence, post + die) } by {
      strands_nobody(fence, post + die)
    }
  }
}

pub fn too_wide_ditches(fence: Fence) -> List<Ditch> {
  fence.list_ditches().filter(ditch => ditch.width() > widest_ditch)
}

pub fn fits_as_name(name: Str) -> Bool { 1 <= unicode.trim(name).char_count() <= longest_name }

pub fn is_standard_name(name: Str) -> Bool {
  course.standard.any(listed => is_same_name(listed.title(), name))
}

pub fn is_same_name(one: Str, other: Str) -> Bool {
  unicode.name_key(one) == unicode.name_key(other)
}
