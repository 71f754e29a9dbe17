// Lends the mill to an imaginary student, who makes a part while the real one watches.
import ./rules/mill { Mill, Move, faults_of }
import ./rules/student { Attempt, Student }
import ./rules/units { Point }
import ./shop

data Loan { student: Student, own_work: Mill }

var loan: Loan? = none

pub live student = @loan?.student
pub live is_on = @loan is not none

// The real student's mill, even while it's set aside.
pub live own_work = @loan?.own_work else shop.machine

fn fresh_mill() -> Mill { Mill(shop.machine.job, faults_of(shop.mill_number)) }

pub action watch(who: Student) {
  restart if running

  @loan = Loan { student: who, own_work: @own_work }
  shop.take_over(fresh_mill())
  await sleep(1s)
  var attempt = Attempt(who)
  loop {
    moves = attempt.next_moves(shop.machine)
    if moves.is_empty() { break }
    for move in moves { await act_out(move) }
  }

  shop.show_report()
}

fn act_out(move: Move) {
  if move is :crank(axis, divisions) {
    await shop.spin_wheels(if axis == :x { Point { x: divisions } } else { Point { y: divisions } })
  } else {
    await sleep(if move is :fit(_) { 1200ms } else { 200ms })
    shop.perform(move)
    await sleep(if move is :tap(_) { 200ms } else { 600ms })
  }
}

pub fn skip_to_report() {
  who = @student else return
  watch.stop()
  var mill = fresh_mill()
  who.finish(edit mill)
  shop.take_over(mill)
  shop.show_report()
}

pub fn leave() {
  ended = @loan.take() else return
  watch.stop()
  shop.take_over(ended.own_work)
}
