// A fence's layout while it's in the editor.
//
// What shows is the ground before the finish. The ditches at or past it are hidden, and come back
// if the fence is lengthened. The finish is the length that's typed, or if that's refused, the one
// that was last settled on.
import ./design { Length, most_posts }
import ./fence { Fence, Post }

pub type EditedLayout {
  // This is as long as any fence can be, and has the hidden ditches too.
  ground: Fence,
  pub readonly typed_length: Text,
  settled_length: Length,
}
  claim @ground.finish() == most_posts

pub fn EditedLayout.new(fence: Fence) -> EditedLayout {
  require Length.of(fence.finish()) is not none

  EditedLayout {
    ground: fence.with_finish(most_posts),
    typed_length: "{fence.finish()}",
    settled_length: fence.finish(),
  }
}

// This is none if what's typed is refused.
pub fn EditedLayout.length(self) -> Length? { Length.of(try @typed_length.trim().to_int()) }

fn EditedLayout.finish(self) -> Length { @length() else @settled_length }

pub fn EditedLayout.showing(self) -> Fence {
  claim if @length() is some(length) { result.finish() == length }
  claim every post in 0..result.finish() { result.is_ditch(post) == @ground.is_ditch(post) }

  @ground.with_finish(@finish())
}

pub fn EditedLayout.type_length(edit self, typed: Text) {
  // Nothing that's typed loses a ditch, even a hidden one.
  claim @ground == old @ground and @typed_length == typed

  // Adding to the text settles nothing, so a refused 250 shows what was there, and not 25 posts.
  if not typed.starts_with(@typed_length) { @settled_length = @finish() }
  @typed_length = typed
}

// Working on the posts that show settles their length.
pub fn EditedLayout.switch(edit self, post: Post) {
  claim @showing().finish() == (old self).showing().finish()
  claim every other: Post {
    (@ground.is_ditch(other) != (old @ground).is_ditch(other)) == (other == post)
  }

  @settled_length = @finish()
  @ground.switch(post)
}

// Lays out the present length afresh. The hidden ditches go too.
pub fn EditedLayout.replace_with(edit self, fence: Fence) {
  require @length() == fence.finish()

  self = EditedLayout { ..EditedLayout(fence), typed_length: @typed_length }
}
