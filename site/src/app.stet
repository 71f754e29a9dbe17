import icons { Icon }
import router
import widgets/dialog
import ./demo
import ./keys
import ./logbook
import ./rules/mill { faults_of }
import ./rules/units { Axis }
import ./shop { Stage }
import ./views/axis_panel { AxisPanel }
import ./views/drawing { DrawingPanel }
import ./views/help { Help }
import ./views/instructor { Commentary, Instructor }
import ./views/job_board { JobBoard }
import ./views/notice { Notice }
import ./views/report { Inspection }
import ./views/scene { Scene }
import ./views/sharing { BadLinkWarning }
import ./views/tool_panel { ToolPanel }

claim before logbook.delete_drawing(_) { dialog.confirm returned true }

var is_choosing_job = false
var shows_help = false

live is_part_begun = demo.own_work.skew != faults_of(shop.mill_number).skew
  or Axis.all.any(axis => demo.own_work.zero(axis).basis != :unset)

live is_part_handed_in = shop.stage == :inspect and not demo.is_on and shop.machine.aim() is none

// A part isn't saved, so it would be lost with the page.
task guard_part {
  run while @is_part_begun and not @is_part_handed_in

  await router.ask_before_leaving("Throw away the part that you're working on?")
}

view Page() {
  <div class="app" on.keydown={if shop.stage != :inspect and not demo.is_on { keys.press(event) }}>
    <header>
      <h1>"Milling Machine Setup"</h1>
      <Stages/>
      <Options/>
    </header>
    <BadLinkWarning/>
    if shop.stage == :inspect {
      <Inspection><WhatNext/></Inspection>
    } else {
      <Workshop/>
    }
    if @shows_help { <Help on.close={@shows_help = false}/> }
    if @is_choosing_job { <JobBoard on.close={@is_choosing_job = false}/> }
  </div>
}

view Stages() {
  <nav aria-label="Steps">
    for index, stage in Stage.all key index {
      <button
        aria-label={stage.title}
        aria-current={if stage == shop.stage { "step" } else { "false" }}
        disabled={demo.is_on}
        on.click={shop.go_to(stage)}
      >
        <b>"{index + 1}"</b>
        {stage.title}
      </button>
    }
  </nav>
}

view Options() {
  <div class="options">
    <label>
      <input
        type="checkbox"
        role="switch"
        checked={logbook.has_instructor}
        on.change={logbook.set_instructor(checked)}
      />
      "Instructor"
    </label>
    <button disabled={demo.is_on} on.click={demo.watch(:hasty)}>
      <Icon name={icons.play}/>"Watch it go wrong"
    </button>
    <button disabled={demo.is_on} on.click={@is_choosing_job = true}>
      <Icon name={icons.clipboard_list}/>"Jobs"
    </button>
  </div>
  <div class="extras">
    <button
      class="ghost icon"
      aria-label="Sound"
      aria-pressed={logbook.has_sound}
      on.click={logbook.set_sound(not logbook.has_sound)}
    >
      <Icon name={if logbook.has_sound { icons.volume_2 } else { icons.volume_x }}/>
    </button>
    <button class="ghost icon" aria-label="Help" on.click={@shows_help = true}>
      <Icon name={icons.circle_question_mark}/>
    </button>
  </div>
}

view WhatNext() {
  if demo.student == :hasty {
    <button on.click={demo.watch(:careful)}>"Watch it done right"</button>
  }
  if demo.is_on {
    <button class="primary" on.click={demo.leave()}>"Your turn"</button>
  } else {
    <button on.click={shop.close_report()}>"Back to the mill"</button>
    <button class="primary" on.click={@is_choosing_job = true}>"New part"</button>
  }
}

view Workshop() {
  <main class="workshop">
    <div class="machine">
      if demo.student is some(student) {
        <Commentary student={student}/>
      } else if shop.step is some(step) {
        <Instructor step={step}/>
      }
      <div class="window" inert={demo.is_on}><Scene/><Notice/></div>
      // Locking a control doesn't lift a hand that's already on it, so each mill gets new ones.
      <div class="axes" inert={demo.is_on}>
        <AxisPanel key={shop.handovers} axis={:x}/>
        <AxisPanel key={shop.handovers} axis={:y}/>
      </div>
    </div>
    <div class="bench" inert={demo.is_on}>
      <ToolPanel/>
      <DrawingPanel/>
    </div>
  </main>
}
