input {
  width: 100%;
  min-width: 7.4rem;
  min-height: 30px;
  padding: 0 5px;
  border: 1px solid transparent;
  background: none;
  box-shadow: none;
  color: inherit;
  font-size: 1.2rem;
  font-variant-numeric: tabular-nums;
}
input:hover, input:focus { border-color: var(--input); background: var(--card); color: var(--foreground) }
input::placeholder { font-size: 0.95rem }
