// A small picture of where a fence has its ditches.
import ./rules/fence { Fence }

pub view Strip(fence: Fence) {
  <svg
    class="strip"
    viewBox="0.5 0 {fence.finish()} 1"
    preserveAspectRatio="none"
    aria-hidden="true"
  >
    for (first, size) in fence.ditch_spans() key first { <rect x={first} width={size} height="1"/> }
  </svg>
}
