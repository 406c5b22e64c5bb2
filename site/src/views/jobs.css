.done { display: inline-flex; color: var(--primary-text); }

.brief { display: flex; flex-wrap: wrap; gap: 0 1rem; align-items: center; justify-content: end; padding-block: 0.7rem; outline: none; }
.brief > :first-child { flex: 1 1 20rem; }
.buttons { display: flex; flex-wrap: wrap; gap: 0.4rem; justify-content: end; }
p, h3 { margin: 0; }
.story { font: italic 1.2rem/1.3 var(--font-heading); }
.goal { margin-top: 0.1rem; color: var(--muted-foreground); font-size: 0.875rem; }
.unsaved { color: var(--flawed); font-size: 0.875rem; }

/* Undo's room is always kept, so that nothing moves under the pointer as it comes and goes. */
.undo { display: grid; width: 5.5rem; }

:global([role="menuitem"]) { padding-block: 0.25rem; white-space: normal; }

.reminder { font-weight: 600; }

.outcome {
  display: flex;
  flex-wrap: wrap;
  gap: 0.6rem 1rem;
  align-items: center;
  padding: 0.9rem 1.1rem;
  border-radius: 10px;
  outline: 2px dashed var(--primary-text);
  outline-offset: -6px;
  background: #3fb98a30;
}

.outcome div { flex: 1 1 16rem; }
.outcome h3 { font-size: 1.3rem; }
