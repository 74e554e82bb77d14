// The fence itself, and the ditches in front of it.
import ../rules/fence { Ditch, Fence }
import ./finish { Homestead }
import ./layout { ground, post_gap, x_of }

pub view Ground(fence: Fence) {
  live finish_x = x_of(fence.finish())

  <path
    class="wire"
    d="M 0 {ground - 42} H {@finish_x} M 0 {ground - 30} H {@finish_x} M 0 {ground - 18} H {@finish_x}"
  />
  for post in 0..fence.finish() { <FencePost post={post}/> }
  <Homestead post={fence.finish()}/>
  <g transform="translate({-layout.width} {ground})">
    length = @finish_x + 3 * layout.width
    <rect class="earth" width={length} height="100"/>
    <rect class="deep-earth" y="52" width={length} height="48"/>
    <rect class="turf" y="-4" width={length} height="11"/>
  </g>
  for ditch in fence.list_ditches() { <Water ditch={ditch}/> }
  for post in 0..fence.finish() {
    if not fence.is_ditch(post) {
      <path
        class="tuft"
        d="M {x_of(post) + post * 7 % 25 - 12} {ground - 2} l -6 -9 m 6 9 v -13 m 0 13 l 6 -10"
      />
    }
  }
}

view FencePost(post: Int) {
  <g transform="translate({x_of(post)} {ground}) rotate({post * 7 % 5 - 2})">
    <rect class="timber" x="-3" y="-54" width="6" height="54"/>
    <rect class="tag" x="-16" y="-71" width="32" height="23" rx="4"/>
    <text class="post-number" y="-59">"{post}"</text>
  </g>
}

view Water(ditch: Ditch) {
  live across = ditch.width() * post_gap

  <g class="ditch" transform="translate({x_of(ditch.first) - post_gap / 2} {ground - 4})">
    <path class="bank" d="M 0 0 l 5 36 q 2 12 14 12 H {@across - 19} q 12 0 14 -12 l 5 -36 z"/>
    <path class="water" d="M 3 21 l 2 15 q 2 12 14 12 H {@across - 19} q 12 0 14 -12 l 2 -15 z"/>
    for i in 0..ditch.width() {
      <path class="ripple" d="M {i * post_gap + 13} {31 + i % 2 * 6} q 5 -4 10 0 t 10 0"/>
    }
  </g>
}
