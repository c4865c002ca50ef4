.details { display: grid; grid-template-columns: minmax(0, 1fr) 270px; outline: none }
.report { display: grid; grid-template-columns: minmax(0, 1fr); gap: 14px; align-content: start; padding: 20px 24px 24px }
.contents { display: grid; grid-template-columns: minmax(0, 1fr); gap: 14px; padding: 0 }
header { display: flex; flex-wrap: wrap; gap: 8px 16px; align-items: center }
hgroup { display: grid; flex: 1 1 16rem; grid-template-columns: minmax(0, 1fr) }
h2 { overflow: hidden; font-size: 1.5rem; text-overflow: ellipsis; white-space: nowrap }

@media (width < 900px) {
  .details { grid-template-columns: minmax(0, 1fr) }
  .report { padding: 16px }
  .report :global([role="tablist"]) { gap: 12px; font-size: 0.93em }
}
