fieldset { min-width: 0; margin: 0; padding: 0; border: 0; display: block }
form { gap: 0.75rem }
.buttons > .primary { flex: 1 }
.secrecy { display: flex; gap: 0.6rem; margin: 1rem 0.5rem 0; font-size: 0.875em }
.secrecy :global(svg) { flex: none; margin-top: 0.2em }

/* With no room for a sidebar, the credits and Save stay at the foot of the window. */
@media (width < 56rem) {
  aside { display: contents }
  form { position: sticky; bottom: 4.25rem; gap: 0.5rem; padding: 0.75rem; box-shadow: 0 0 1.5rem #0003 }
  [role=status] { position: absolute; inset: 0.75rem 0.75rem auto auto; font-size: 0.875em }
  .secrecy { margin-top: 0 }
}
