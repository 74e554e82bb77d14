// A fence in an address's query, as in "fence=20,3-7,10-13,15-19&name=Creek".
import url
import ./design { Design, Length, is_allowed }
import ./fence { Ditch, Fence }

// The name isn't checked until the fence is saved, so that a bad one can be mended.
pub type Link = no_fence | refused | offers(name: Text, fence: Fence)

pub fn query_of(shared: Design) -> Text {
  var query = "fence={layout_text(shared.fence)}"
  url.add_param(edit query, "name", shared.name)
  query
}

pub fn read(query: Str) -> Link {
  claim if result is :offers(_, fence) { is_allowed(fence) }

  layout = url.find_param(query, "fence") else return :no_fence
  fence = read_layout(layout) else return :refused
  :offers(url.find_param(query, "name") else "", fence)
}

fn layout_text(fence: Fence) -> Text {
  claim is_plain(result)
  claim result.parts(',')
    == [signed_decimal(fence.finish())] + fence.list_ditches().map(ditch => written(ditch))

  var text = "{fence.finish()}"
  for ditch in fence.list_ditches() { text += ",{ditch_text(ditch)}" }

  text
}

fn ditch_text(ditch: Ditch) -> Text {
  claim result == written(ditch)

  if ditch.first == ditch.last { "{ditch.first}" } else { "{ditch.first}-{ditch.last}" }
}

// A layout has just one text. So writing it out again shows up any ditch that was garbled, out of
// order, off the fence or touching another.
fn read_layout(text: Str) -> Fence? {
  parts = text.split(',').list()
  length = try Length.of(try parts[0].to_int())
  fence = Fence.with_ditches(length, parts[1..].filter_map(part => read_ditch(part)))
  if is_allowed(fence) and layout_text(fence) == text { fence } else { none }
}

fn read_ditch(text: Str) -> Ditch? {
  (first, last) = text.cut('-')
  Ditch { first: try first.to_int(), last: try (last else first).to_int() }
}

pub proof fn gives_back_what_was_shared(shared: Design) {
  claim read(query_of(shared)) == :offers(shared.name, shared.fence)

  layout_reads_back(shared.fence)
  needs_no_escapes(layout_text(shared.fence))
}

proof fn layout_reads_back(fence: Fence) {
  require is_allowed(fence)
  claim read_layout(layout_text(fence)) == fence

  // Each ditch is read back from its part, and together they cover the same posts.
  parts = layout_text(fence).split(',').list()
  ditches = fence.list_ditches()
  prove every at, ditch in ditches { read_ditch(parts[1..][at]) == ditch }

  found = parts[1..].filter_map(part => read_ditch(part))
  prove every ditch in ditches { found.has(ditch) }
  prove every post in 0..fence.finish() {
    Fence.with_ditches(fence.finish(), found).is_ditch(post) == fence.is_ditch(post)
  }
}

proof fn needs_no_escapes(layout: Str) {
  require is_plain(layout)
  claim url.params_of("fence=" + layout) == [url.SpecParam { name: "fence", value: layout }]

  decodes_to_itself(layout)
  prove ("fence=" + layout).cut('=').0 == "fence"
}

proof fn decodes_to_itself(text: [u8]) {
  require is_plain(text)
  claim url.form_decode(text) == text

  if text.size > 0 { decodes_to_itself(text[1..]) }
}

spec fn is_plain(text: [u8]) -> Bool {
  every byte in text { byte is not '%' | '+' | '&' }
}

spec fn written(ditch: Ditch) -> [u8] {
  claim is_plain(result) and not result.has(',')

  if ditch.first == ditch.last {
    signed_decimal(ditch.first)
  } else {
    signed_decimal(ditch.first) + "-" + signed_decimal(ditch.last)
  }
}
