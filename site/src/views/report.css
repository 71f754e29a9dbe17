.report {
  --border: #d8d0ba;
  display: flex;
  flex-direction: column;
  gap: 14px;
  width: min(100%, 1180px);
  margin: 0 auto;
  padding: 20px 32px 24px;
  border-radius: 6px;
  background: #f6f1e2;
  color: var(--foreground);
}

header { display: flex; flex-wrap: wrap; align-items: center; gap: 10px 28px; padding-bottom: 12px; border-bottom: 2px solid }
h2 { margin: 0; font-size: 1.6rem }
h3 { margin: 0; font-size: 1rem }
.next { margin-left: auto }

.stamp {
  margin: 0;
  padding: 0 14px;
  border: 4px double;
  border-radius: 6px;
  color: #5c6470;
  font: 800 1.45rem/1.5 var(--digits);
  letter-spacing: 0.12em;
  text-transform: uppercase;
  rotate: -5deg;
}

.stamp-scrap { color: #c22a18 }
.stamp-accepted { color: #0f7040 }

.units { gap: 8px; color: inherit; font-size: 1rem }
.units-note { margin: -4px 0; color: var(--muted-foreground); font-size: 0.87rem }

.measurements { display: grid; grid-template-columns: repeat(auto-fit, minmax(min(100%, 380px), 1fr)); gap: 20px 32px }
section { display: grid; grid-template-columns: minmax(0, 1fr); align-content: start; gap: 5px }
label { display: flex; gap: 12px; align-items: center; min-height: 28px; color: var(--muted-foreground); font-size: 0.87rem; font-weight: 400 }
label span { flex: 0 0 11rem }
input[type="range"] { flex: 1; min-width: 0 }

@media (prefers-reduced-motion: no-preference) {
  .stamp { animation: stamp 260ms ease-in }
}

@keyframes stamp {
  from { opacity: 0; scale: 1.7 }
}

@media (max-width: 760px) {
  .report { padding: 14px }
  h2 { font-size: 1.25rem }
}
