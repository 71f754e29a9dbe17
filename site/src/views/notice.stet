// Says why the mill wouldn't do something.
import ../rules/mill { Refusal }
import ../shop

pub table refusal_text(refusal: Refusal) -> Str {
  :blocked(:end_of_travel) or :no_room(:end_of_travel) => "The table is at the end of its travel."
  :blocked(:end_of_jaw)                              => "That's the end of the jaw."
  :blocked(:gauge_bottomed)                          => "The gauge can't be pressed any further. Crank Y up, or raise it."
  :blocked(:probe_jammed)                            => "The probe is hard against the block. Back off, or raise it."
  :no_room(:end_of_jaw) or :no_room(:gauge_bottomed) => "Bring the gauge just behind the fixed jaw before you lower it."
  :no_room(:probe_jammed)                            => "The probe would land on the block. Move it clear first."
  :wrong_tool                                        => "That takes a different tool."
  :bolt_limit                                        => "The vise is against its bolt, and won't swing any further."
  :dials_unset                                       => "Set both dials before you drill."
  :off_block                                         => "The drill isn't over the block."
  :hole_in_the_way                                   => "There's a hole here already."
  :all_drilled                                       => "Every hole is drilled. Take the part to inspection."
}

pub view Notice() {
  <div class="notice" role="status">
    if shop.refusal is some(refusal) { <p>{refusal_text(refusal)}</p> }
  </div>
}
