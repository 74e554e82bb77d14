// A small picture of where a fence has its ditches.
import ./rules/fence { Fence }

pub view Strip(fence: Fence) {
  <svg
    class="strip"
    viewBox="0.5 0 {fence.finish()} 1"
    preserveAspectRatio="none"
    aria-hidden="true"
  >
    for ditch in fence.list_ditches() { <rect x={ditch.first} width={ditch.width()} height="1"/> }
  </svg>
}
