import icons { Icon }
import ./logbook
import ./shop { Stage }
import ./views/axis_panel { AxisPanel }
import ./views/drawing { Drawing }
import ./views/instructor { Instructor }
import ./views/job_board { JobBoard }
import ./views/notice { Notice }
import ./views/report { Inspection }
import ./views/scene { Scene }
import ./views/tool_panel { ToolPanel }

var is_choosing_job = false

view Page() {
  <div class="app">
    <header>
      <h1>"Milling Machine Setup"</h1>
      <Stages/>
      <Options/>
    </header>
    if shop.stage == :inspect {
      <Inspection><WhatNext/></Inspection>
    } else {
      <Workshop/>
    }
    if @is_choosing_job { <JobBoard on.close={@is_choosing_job = false}/> }
  </div>
}

view Stages() {
  <nav aria-label="Steps">
    for index, stage in Stage.all key index {
      <button
        aria-label={stage.title}
        aria-current={if stage == shop.stage { "step" } else { "false" }}
        on.click={shop.go_to(stage)}
      >
        <b>"{index + 1}"</b>
        {stage.title}
      </button>
    }
  </nav>
}

view Options() {
  <div class="options">
    <label>
      <input
        type="checkbox"
        role="switch"
        checked={logbook.has_instructor}
        on.change={logbook.set_instructor(checked)}
      />
      "Instructor"
    </label>
    <button on.click={@is_choosing_job = true}><Icon name={icons.clipboard_list}/>"Jobs"</button>
  </div>
}

view WhatNext() {
  <button on.click={shop.go_to(:drill)}>"Back to the mill"</button>
  <button class="primary" on.click={@is_choosing_job = true}>"New part"</button>
}

view Workshop() {
  <main class="workshop">
    <div class="machine">
      if shop.step is some(step) { <Instructor step={step}/> }
      <div class="window"><Scene/><Notice/></div>
      <div class="axes"><AxisPanel axis={:x}/><AxisPanel axis={:y}/></div>
    </div>
    <div class="bench">
      <ToolPanel/>
      <Drawing/>
    </div>
  </main>
}
