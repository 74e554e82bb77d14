// The fences that people can race along. The standard ones were picked from thousands for having
// close calls, and for being riskier, on average, the more spring a kangaroo has.
import json { Json }
import ./design { Design }
import ./fence { Fence }

// `own` holds the whole fence, so a race doesn't depend on the list that it was picked from.
pub type Course = paddock | rabbit | dingo | own(Design)
pub Course is Json

pub const standard: List<Course> = [:paddock, :rabbit, :dingo]

const paddock_fence = Fence("...~..~.~~~.~~~~.~~.~..~..~~~~.~~~~.~...")
const rabbit_fence = Fence("...~.~.~~..~~~~.~~~..~.....~.~~~~.~~~~.~~....~..~~~~.~~~~..~")

const dingo_fence = Fence(
  "...~~~..~~~~.~~~~.~.....~.~~~~.~~~~...~...~.~~~~.~~~~...~...~~~~.~~~~.~.....~...~.~~~~.~~~~.~~.~...~"
)

pub fn Course.title(self) -> Text {
  match self {
    :paddock => "Home Paddock"
    :rabbit => "Rabbit Fence"
    :dingo => "Dingo Fence"
    :own(built) => built.name
  }
}

pub fn Course.fence(self) -> Fence {
  claim design.is_allowed(result)

  match self {
    :paddock => paddock_fence
    :rabbit => rabbit_fence
    :dingo => dingo_fence
    :own(built) => built.fence
  }
}
