.app {
  display: flex;
  flex-direction: column;
  gap: 10px;
  max-width: 1680px;
  min-height: 100dvh;
  margin: auto;
  padding: 10px 14px 14px;
}

h1 { margin: 0; font-size: 1.15rem }

.workshop { display: grid; flex: 1 }
.window { position: relative; overflow: hidden; border-radius: 12px }
