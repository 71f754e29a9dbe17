// One axis of the table: a handwheel, its screw, and the loose nut that the screw pushes.

// Positions count whole dial divisions, so there's nowhere between two of them for the table to
// stop. Only `turn` can change them.
pub type Slide { pub readonly play: Int, pub readonly wheel: Int, pub readonly table: Int }
  // The screw is always somewhere in the nut's gap.
  claim 0 <= @wheel - @table <= @play

// A new slide was last cranked forward, so it has no play left in that direction.
pub fn Slide.new(table: Int, play: Size) -> Slide { Slide { play, wheel: table + play, table } }

pub fn Slide.play_ahead(self) -> Int { @play - @play_behind() }

pub fn Slide.play_behind(self) -> Int { @wheel - @table }

pub fn Slide.play_toward(self, way: Int) -> Int {
  if way > 0 { @play_ahead() } else { @play_behind() }
}

// The table has moved by whatever was left of the wheel's turn once the play was taken up.
pub spec fn follows_its_wheel(before: Slide, after: Slide) -> Bool {
  turn = after.wheel - before.wheel
  forward = max(0, turn - (before.play - (before.wheel - before.table)))
  backward = max(0, -turn - (before.wheel - before.table))
  after.table == before.table + forward - backward and after.play == before.play
}

pub spec fn Slide.table_after(self, turn: Int) -> Int {
  max(min(@table, @wheel + turn), @wheel + turn - @play)
}

// Turns the handwheel, backward if `divisions` is negative.
pub fn Slide.turn(edit self, divisions: Int) {
  claim @wheel == old @wheel + divisions and follows_its_wheel(old self, self)

  // The table never runs against the wheel, or further than it.
  claim min(0, divisions) <= @table - old @table <= max(0, divisions)

  @wheel += divisions
  @table = @table.clamp(@wheel - @play, @wheel)
}

pub fn Slide.turned(self, divisions: Int) -> Slide {
  var slide = self
  slide.turn(divisions)
  slide
}

// The turn that brings the table to a place, play and all.
pub fn Slide.turn_needed(self, table: Int) -> Int {
  if table == @table { return 0 }
  table - @table + if table > @table { @play_ahead() } else { -@play_behind() }
}

// Once the table has moved one way, it stands still for the whole play in the other, and then
// follows the wheel division for division.
pub proof fn reversal_takes_up_all_the_play(slide: Slide, first: Int, back: Size) {
  spec moved = slide.turned(first)
  spec beyond_play = max(0, back - slide.play)
  claim if moved.table > slide.table { moved.turned(-back).table == moved.table - beyond_play }
  claim if moved.table < slide.table { moved.turned(back).table == moved.table + beyond_play }
}

// Creeping up in small steps ends where one long turn does.
pub proof fn small_turns_add_up(slide: Slide, first: i32, second: i32) {
  claim if (first >= 0) == (second >= 0) {
    slide.turned(first).turned(second) == slide.turned(Int(first) + second)
  }
}
