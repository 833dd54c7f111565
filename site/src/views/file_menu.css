.actions { display: grid; margin: -0.5rem }
.actions :global(button) { justify-content: start; width: 100% }
