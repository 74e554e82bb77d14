/* If this were centered, a longer message would shift the posts under the pointer. */
.editor {
  width: min(36rem, 100vw - 1rem);
  max-width: none;
  margin-top: 1rem;
  padding: clamp(0.75rem, 3vw, 1.5rem);
  padding-bottom: 0;
  scroll-padding-bottom: 12rem;
}

form { display: flex; flex-direction: column; gap: 0.75rem }

.fields { display: grid; grid-template-columns: minmax(0, 1fr) 4.5rem auto; align-items: end; gap: 0.5rem }

/* This stays in sight while a long fence's posts scroll by. */
.summary { position: sticky; bottom: 0; display: grid; gap: 0.5rem; padding-block: 0.6rem 0.9rem; background: var(--popover) }
.verdict { min-height: 1lh; font-weight: 600 }

@media (max-width: 480px) {
  .fields { grid-template-columns: minmax(0, 1fr) 4.5rem }
  .fields button { grid-column: 1 / -1 }
}
