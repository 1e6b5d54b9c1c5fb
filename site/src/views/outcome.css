.hollows { display: grid; gap: 0.1rem; margin: 0; padding: 0; font-size: 0.95rem }
.hollows li { display: flex; align-items: baseline; gap: 0.5rem; margin: 0; --tone: #eda086 }
.hollows li.good { --tone: #a5d09a }
.hollows li::before { content: "○"; color: var(--tone) }
.hollows li.good::before { content: "●" }
.hollows em { margin-left: auto; color: var(--tone) }

.judgment { display: grid; gap: 0.3rem }
.judgment p { margin: 0 }
.judgment .trial { color: var(--brass); font-style: italic }
h3 { display: flex; justify-content: space-between; font-size: 1.5rem; font-weight: 400 }
.stars { color: var(--brass); letter-spacing: 0.08em; white-space: nowrap }
