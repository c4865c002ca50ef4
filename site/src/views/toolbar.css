.toolbar { display: flex; gap: 6px }
.toolbar > :global(button) { border-color: transparent; background: rgb(255 255 255 / 0.13); color: #fff }
.toolbar > :global(button:hover:enabled) { background: rgb(255 255 255 / 0.24) }
.toolbar > :global(button:focus-visible) { outline-color: #fff }
