/* On a wide screen the workbench fills the window, and its sides scroll. */
@media screen and (width >= 62rem) {
  .app:has(.workbench) { height: 100dvh }
  .workbench { min-height: 0; grid-template-rows: minmax(0, 1fr) }
  .panel, .bench { overflow-y: auto }
  .portions-screen > .stack { position: sticky; top: 1.5rem }
}

/* On a tablet the order goes below the cake, and on a phone everything is in one column. */
@media screen and (width < 62rem) {
  .top-bar { padding-top: 0.5rem; column-gap: 0.5rem }
  .top-bar [role=tablist] { order: 1; width: 100% }
  .workbench { grid-template-columns: minmax(0, 1fr) 20rem }
  .order { order: 1; grid-column: 1 }
  .results { grid-row: span 2 }
  .inspector { order: -1; border-bottom: 1px solid var(--border); box-shadow: none }
  .print-screen { grid-template-columns: minmax(0, 1fr); grid-template-rows: auto 1fr }
}

@media screen and (width < 44rem) {
  .top-bar { padding-inline: 0.75rem }
  .top-bar h1 { font-size: 1.15rem }
  .tools { gap: 0 }
  .workbench { grid-template-columns: minmax(0, 1fr) }
  .results { grid-row: auto }
  .bench, .sheets, .card-bench { padding: 0.75rem }
  .sheets { gap: 0.4rem }
  .sheet { padding: 0.2rem }
  .tray { display: grid; grid-template-columns: repeat(4, 1fr); width: 100% }
  .tray svg { width: 1.7rem; height: 1.7rem }
}
