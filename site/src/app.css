.app {
  display: flex;
  flex-direction: column;
  gap: 10px;
  max-width: 1680px;
  min-height: 100dvh;
  margin: auto;
  padding: 10px 14px 14px;
}

h1 { margin: 0; font-size: 1.15rem }

.workshop { display: grid; flex: 1; grid-template-rows: 1fr auto; gap: 10px }
.axes { display: grid; grid-template-columns: 1fr 1fr; gap: 10px }
.window { position: relative; overflow: hidden; border-radius: 12px }
