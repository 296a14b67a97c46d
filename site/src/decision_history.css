.decision { display: grid; gap: 0.25rem }
.decision p { margin: 0 }
.note { white-space: pre-line }
details .decision { margin-top: 0.75rem }
