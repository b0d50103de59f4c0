.source {
  --field-padding: 0.8rem 0.9rem;
  --field-height: 22rem;
  border: 1px solid var(--input);
  border-radius: var(--radius);
  background: var(--paper);
  font-size: 0.86rem;
  line-height: 1.7;
}
.source:focus-within { outline: 2px solid var(--ring); outline-offset: -1px }

b { padding: 0.05rem 0.3rem; border-radius: 3px; font-weight: 500; color: var(--foreground); background: var(--tone-soft); box-shadow: 0 2px 0 var(--tone-mark) }
