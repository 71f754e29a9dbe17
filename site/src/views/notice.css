.notice { position: absolute; inset: auto 10px 10px; display: grid; justify-items: center; pointer-events: none }

p {
  margin: 0;
  padding: 6px 14px;
  border-radius: 8px;
  background: var(--amber);
  box-shadow: 0 4px 14px #0008;
  color: #221700;
  font-weight: 600;
}
