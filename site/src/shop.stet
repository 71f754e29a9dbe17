// The mill that the student is working at.
import router
import ./rules/mill { Mill, Move, Refusal, faults_of }
import ./rules/tool { Tool }

pub table Stage | title: Str        | tool: Tool? {
  square        | "Square the vise" | :gauge
  edges         | "Find the edges"  | :probe
  drill         | "Drill"           | :drill
  inspect       | "Inspect"         | none
}

// An address such as ?mill=42 gives a whole class the same faults.
pub var mill_number = router.query("mill")?.to_int() else (1 + Random.below(9999))
pub var machine = Mill(:plate, faults_of(@mill_number))

// Why the latest move was refused, if it was.
pub var refusal: Refusal? = none

var is_inspecting = false

pub live stage: Stage = match @machine.tool {
  _ if @is_inspecting => :inspect
  :gauge => :square
  :probe => :edges
  :drill => :drill
}

pub fn go_to(next: Stage) {
  @is_inspecting = next == :inspect
  if next.tool is some(fitted) { perform(:fit(fitted)) }
}

pub fn perform(move: Move) {
  @refusal = none
  @machine.apply(move) catch reason { @refusal = reason }
}

pub fn raise_or_lower() {
  perform(if @machine.is_down { :raise } else { :lower })
}
