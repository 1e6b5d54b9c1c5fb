.toolbox { display: grid; gap: 0.5rem }
.tools { display: grid; grid-template-columns: repeat(4, 1fr); gap: 0.5rem }

.tools button {
  flex-direction: column;
  gap: 0.2rem;
  height: auto;
  padding: 0.6rem 0 0.4rem;
}

.tools button[aria-pressed="true"] {
  border-color: var(--brass);
  background: rgb(214 173 92 / 0.16);
  color: var(--brass);
}

.nib { width: 2.8rem; height: 0.7rem; border-radius: 1rem; background: currentColor }
.nib-narrow { height: 0.2rem; margin-block: 0.25rem }
.nib-look { width: 0.7rem; border: 2px solid; background: none }
.nib-burnish { border: 1px dashed; background: none }

/* There's room for two lines, so that changing tools moves nothing. */
p { min-height: 2lh; font-size: 0.9rem }

.edits { display: flex; flex-wrap: wrap; justify-content: space-between }

/* This keeps Restore best in one row with Undo, Redo and Clear, even on a phone. */
.edits button { gap: 0.25rem; padding-inline: 0.3rem }
