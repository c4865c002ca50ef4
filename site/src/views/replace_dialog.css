.replace { width: min(32rem, 100vw - 32px) }
footer { flex-wrap: wrap }
