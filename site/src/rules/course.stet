// The fences that people can race along. The standard ones were picked from thousands for having
// close calls, and for being riskier, on average, the more spring a kangaroo has.
import json { Json }
import ./design { Design }
import ./fence { Fence }

// `own` holds the whole fence, so a race doesn't depend on the list that it was picked from.
pub type Course = paddock | rabbit | dingo | own(Design)
pub Course is Json

pub const standard: List<Course> = [:paddock, :rabbit, :dingo]

const paddock_sketch = "...~..~.~~~.~~~~.~~.~..~..~~~~.~~~~.~..."
const rabbit_sketch = "...~.~.~~..~~~~.~~~..~.....~.~~~~.~~~~.~~....~..~~~~.~~~~..~"
const dingo_sketch = "...~~~..~~~~.~~~~.~.....~.~~~~.~~~~...~...~.~~~~.~~~~...~...~~~~.~~~~.~.....~...~.~~~~.~~~~.~~.~...~"

pub fn Course.title(self) -> Text {
  match self {
    :paddock => "Home Paddock"
    :rabbit => "Rabbit Fence"
    :dingo => "Dingo Fence"
    :own(built) => built.name
  }
}

pub fn Course.fence(self) -> Fence {
  match self {
    :paddock => Fence(paddock_sketch)
    :rabbit => Fence(rabbit_sketch)
    :dingo => Fence(dingo_sketch)
    :own(built) => built.fence
  }
}
