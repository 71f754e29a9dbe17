// The close-up and the controls for whichever tool is in the spindle.
import icons { Icon }
import ../rules/job { hole_name }
import ../rules/vise { Tap }
import ../shop
import ./close_ups { DrillCloseUp, JawTrace, ProbeCloseUp }

pub view ToolPanel() {
  <section class="panel tool-panel" aria-label="Tool">
    match shop.machine.tool {
      :gauge => {
        <header><h2 class="eyebrow">"Dial gauge"</h2><QuillButton class="small ghost"/></header>
        <JawTrace/>
        <TapButtons/>
      }
      :probe => {
        <header><h2 class="eyebrow">"Edge probe"</h2></header>
        <ProbeCloseUp/>
        <QuillButton/>
      }
      :drill => {
        <header><h2 class="eyebrow">"6 mm drill"</h2></header>
        <DrillCloseUp/>
        <DrillButton/>
      }
    }
  </section>
}

view QuillButton(...button) {
  <button ... class.primary={shop.step is some(:raise | :lower)} on.click={shop.raise_or_lower()}>
    <Icon
      name={if shop.machine.is_down { icons.arrow_up_from_line } else { icons.arrow_down_to_line }}
    />
    "{if shop.machine.is_down { "Raise" } else { "Lower" }} the {shop.machine.tool.name}"
  </button>
}

view TapButtons() {
  <div class="mallet">
    <TapButton tap={:firm_back} icon={icons.chevrons_up}/>
    <TapButton tap={:light_back} icon={icons.chevron_up}/>
    <TapButton tap={:firm_forward} icon={icons.chevrons_down}/>
    <TapButton tap={:light_forward} icon={icons.chevron_down}/>
  </div>
}

view TapButton(tap: Tap, icon: icons.Drawing) {
  <button class.primary={shop.step == :tap(tap)} on.click={shop.perform(:tap(tap))}>
    <Icon name={icon}/>{tap.label}
  </button>
}

view DrillButton() {
  <button class="primary" disabled={shop.machine.aim() is none} on.click={shop.perform(:drill)}>
    <Icon name={icons.drill}/>
    if shop.machine.aim() is some(target) {
      "Drill hole {hole_name(target)}"
    } else {
      "All drilled"
    }
  </button>
}
