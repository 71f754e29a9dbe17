.app {
  display: flex;
  flex-direction: column;
  gap: 10px;
  max-width: 1680px;
  min-height: min(100dvh, 1100px);
  margin: auto;
  padding: 10px 14px 14px;
}

header { display: flex; flex-wrap: wrap; align-items: center; gap: 8px 10px }
h1 { margin: 0; font-size: 1.15rem }

.options { display: flex; flex-wrap: wrap; align-items: center; gap: 4px; margin-left: auto }
.extras { display: flex }
.options label { margin-right: 8px }

nav { display: flex; gap: 4px }
nav button { border-color: transparent; border-radius: 99px; padding-inline: 7px 14px; background: none }
nav b { width: 22px; border-radius: 50%; background: var(--panel-edge); font-size: 0.8rem; line-height: 22px }
nav [aria-current="step"] { opacity: 1; border-color: var(--amber); background: #ffc35614; color: var(--amber) }
nav [aria-current="step"] b { background: var(--amber); color: #221700 }

.workshop { display: grid; flex: 1; grid-template-columns: minmax(0, 1fr) clamp(310px, 25vw, 400px); gap: 10px }
.machine, .bench { display: flex; flex-direction: column; gap: 10px }
.window { position: relative; flex: 1; min-height: 270px; overflow: hidden; border-radius: 12px }
.axes { display: grid; grid-template-columns: 1fr 1fr; gap: 10px }

/* On a short screen the handwheels stay in sight, even if the drawing runs on below. */
@media (min-width: 1121px) {
  .machine { position: sticky; top: 10px; max-height: max(570px, 100dvh - 66px) }
}

@media (1121px <= width <= 1260px) {
  header :is(button, label) { font-size: 0.85rem }
  nav button { padding-inline: 12px }
  nav b { display: none }
}

@media (max-width: 1120px) {
  .workshop {
    grid-template:
      "advice advice" auto
      "window tool" auto
      "axes axes" auto
      "drawing drawing" 1fr / minmax(0, 1fr) 300px;
  }

  .machine, .bench { display: contents }
  .window { grid-area: window }
  .axes { grid-area: axes }
  nav { order: 2; width: 100% }
}

@media (max-width: 760px) {
  .app { gap: 6px; padding: 4px 8px 8px }
  header { gap: 4px }
  h1 { flex: 1; font-size: 1rem }
  .options { order: 1; width: 100% }
  .options label { margin-right: auto }
  .options :is(button, label) { font-size: 0.8rem }
  nav button { flex: auto; padding-inline: 6px; font-size: 0.8rem }
  nav b { display: none }
  .workshop { grid-template: "advice" "window" "tool" "axes" "drawing" / minmax(0, 1fr) }
  .workshop, .axes { gap: 6px }
  .window { min-height: 220px }
}
