// A fence in an address's query, as in "fence=20,3-7,10-13,15-19&name=Creek".
import url
import ./design { Design, Length, is_allowed }
import ./fence { Fence }

// The name isn't checked until the fence is saved, so that a bad one can be mended.
pub type Link = no_fence | refused | offers(name: Text, fence: Fence)

pub fn query_of(shared: Design) -> Text {
  var query = "fence={layout_text(shared.fence)}"
  url.add_param(edit query, "name", shared.name)
  query
}

pub fn read(query: Str) -> Link {
  claim if result is :offers(_, fence) { is_allowed(fence) }

  layout = url.find_param(query, "fence") else return :no_fence
  fence = read_layout(layout) else return :refused
  :offers(url.find_param(query, "name") else "", fence)
}

fn layout_text(fence: Fence) -> Text {
  var text = "{fence.finish()}"
  for (first, size) in fence.ditch_spans() { text += ",{ditch_text(first, first + size - 1)}" }

  text
}

fn ditch_text(first: Int, last: Int) -> Text {
  if first == last { "{first}" } else { "{first}-{last}" }
}

// A layout has just one text. So writing it out again shows up any ditch that was garbled, out of
// order, off the fence or touching another.
fn read_layout(text: Str) -> Fence? {
  parts = text.split(',').list()
  length = try Length.of(try parts[0].to_int())
  fence = Fence.with_ditches(length, parts[1..].filter_map(part => read_ditch(part)))
  if is_allowed(fence) and layout_text(fence) == text { fence } else { none }
}

fn read_ditch(text: Str) -> (Int, Int)? {
  (first, last) = text.cut('-')
  (try first.to_int(), try (last else first).to_int())
}
