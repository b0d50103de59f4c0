.marked { position: relative }

/* The two layers have to wrap in just the same places. */
.twin, textarea {
  box-sizing: border-box;
  margin: 0;
  padding: var(--field-padding);
  border: 0;
  font: inherit;
  letter-spacing: inherit;
  white-space: pre-wrap;
  overflow-wrap: break-word;
}
.twin { min-height: var(--field-height); visibility: hidden }
textarea {
  position: absolute;
  inset: 0;
  width: 100%;
  height: 100%;
  max-height: none;
  overflow: hidden;
  resize: none;
  outline: none;
  background: none;
  box-shadow: none;
  caret-color: var(--primary-text);
}

mark {
  position: absolute;
  box-sizing: content-box;
  overflow: hidden;
  user-select: none;
  padding: 0;
  border-radius: 2px;
  color: transparent;
  background: var(--tone-soft);
  box-shadow: 0 0 0 1.5px var(--tone-soft), 0 2px 0 1.5px var(--tone-mark);
}
mark.support { border-radius: 0; border-bottom: 2px dotted var(--success-mark); background: none; box-shadow: none }
