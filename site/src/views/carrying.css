.cover { position: fixed; inset: 0; z-index: 10; overflow: hidden; cursor: grabbing; }

.carried {
  position: absolute;
  display: flex;
  align-items: center;
  gap: 0.5rem;
  margin: 0;
  padding: 0.4rem 0.8rem;
  border-radius: 2rem;
  background: var(--foreground);
  color: var(--background);
  font-weight: 700;
  white-space: nowrap;
  translate: -50% -140%;
}
