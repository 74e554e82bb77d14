// Who's racing, and where.
import json { Json }
import unicode
import ./rules/course { Course }
import ./rules/design { can_get_home, strands_nobody }
import ./rules/kangaroo { resting_at }
import ./rules/race { Race, Side }

pub type Opponent = boomer | joey | friend

// Boomer was the page's only rival when races were first saved.
pub Opponent is Json { boomer as "page" }

pub data Setup {
  course: Course = :rabbit,
  opponent: Opponent = :boomer,
  red_name: Text = "",
  blue_name: Text = "",
  first: Side = :red,
}

pub Setup is Json

pub fn Setup.start(self) -> Race {
  claim result.fence == @course.fence() and result.turn == @first and result.roll is none
  claim every side: Side { result.kangaroo(side) == resting_at(0) }

  // Every race begins here, whether its fence was built, shared or saved.
  claim every post in 0..result.fence.finish() { can_get_home(result.fence, post) }

  prove every post in 0..@course.fence().finish() { can_get_home(@course.fence(), post) } by {
    strands_nobody(@course.fence(), post)
  }

  Race(@course.fence(), @first)
}

// A rival is an opponent that the page plays, so it's Boomer or Joey.
pub fn Setup.is_rival(self, side: Side) -> Bool { side == :blue and @opponent != :friend }

pub fn Setup.name_of(self, side: Side) -> Text {
  if @is_rival(side) {
    return if @opponent == :joey { "Joey" } else { "Boomer" }
  }

  typed = unicode.trim(if side == :red { @red_name } else { @blue_name })
  if typed.is_empty() { default_name(side) } else { typed }
}

pub table default_name(side: Side) -> Str {
  :red  => "Rusty"
  :blue => "Misty"
}
