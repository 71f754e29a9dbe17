// The mill that the student is working at.
import router
import ./rules/mill { Mill, Move, Refusal, faults_of }

// An address such as ?mill=42 gives a whole class the same faults.
pub var mill_number = router.query("mill")?.to_int() else (1 + Random.below(9999))
pub var machine = Mill(:plate, faults_of(@mill_number))

// Why the latest move was refused, if it was.
pub var refusal: Refusal? = none

pub fn perform(move: Move) {
  @refusal = none
  @machine.apply(move) catch reason { @refusal = reason }
}
