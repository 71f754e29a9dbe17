.lessons { display: grid; grid-template-columns: repeat(auto-fit, minmax(200px, 1fr)); gap: 10px 28px; margin: 0; padding: 0 0 14px; border-bottom: 1px solid var(--border); list-style: none }
.lessons:not(:has(li)) { display: none }
.lessons li, .lessons p { margin: 0 }
.lessons p { font-size: 0.9rem; line-height: 1.4 }
h3 { margin: 0; font-size: 1rem }
