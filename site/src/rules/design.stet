// A fence of someone's own, and the rules that it has to keep.
import json { Json }
import unicode
import ./course
import ./fence { Fence }

pub const fewest_posts = 20
pub const most_posts = 100
pub const longest_name = 24

// A hop from a rest covers six posts at most.
pub const widest_ditch = 5

pub type Length = Int where fewest_posts <= it <= most_posts

// The rules are on the type, so they hold for one that's read from a save too.
pub data Design { name: Text, fence: Fence }
  where is_allowed(fence) and fits_as_name(name) and not is_standard_name(name)

pub Design is Json { is_saved = true }

pub fn is_allowed(fence: Fence) -> Bool {
  claim result == (20 <= fence.finish() <= 100 and has_no_six_ditches_in_a_row(fence))

  var width = 0
  for post in 0..fence.finish() {
    width = if fence.is_ditch(post) { width + 1 } else { 0 }
    if width > widest_ditch { return false }
  }

  Length.of(fence.finish()) is not none
}

spec fn has_no_six_ditches_in_a_row(fence: Fence) -> Bool {
  every first in 0..fence.finish() - 5 {
    any post in first..first + 6 { not fence.is_ditch(post) }
  }
}

// Each as its first post and the number of posts that it covers.
pub fn too_wide_ditches(fence: Fence) -> List<(Int, Int)> {
  fence.ditch_spans().filter(((_, size)) => size > widest_ditch)
}

pub fn fits_as_name(name: Str) -> Bool { 1 <= unicode.trim(name).char_count() <= longest_name }

pub fn is_standard_name(name: Str) -> Bool {
  course.standard.any(listed => is_same_name(listed.title(), name))
}

pub fn is_same_name(one: Str, other: Str) -> Bool {
  unicode.name_key(one) == unicode.name_key(other)
}
