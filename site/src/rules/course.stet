// The fences that people can race along. They were picked from thousands for having close calls,
// and for being riskier, on average, the more spring a kangaroo has.
import json { Json }
import ./fence { Fence }

pub table Course | title: Str {
  paddock        | "Home Paddock"
  rabbit         | "Rabbit Fence"
  dingo          | "Dingo Fence"
}

pub Course is Json

table sketch(course: Course) -> Str {
  :paddock => "...~..~.~~~.~~~~.~~.~..~..~~~~.~~~~.~..."
  :rabbit  => "...~.~.~~..~~~~.~~~..~.....~.~~~~.~~~~.~~....~..~~~~.~~~~..~"
  :dingo   => "...~~~..~~~~.~~~~.~.....~.~~~~.~~~~...~...~.~~~~.~~~~...~...~~~~.~~~~.~.....~...~.~~~~.~~~~.~~.~...~"
}

pub fn Course.fence(self) -> Fence { Fence(sketch(self)) }
