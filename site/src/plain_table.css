/* Whatever holds a table sets --surface to its own color. */
.plain-table :global(:is(td, th)) { height: auto; background: var(--surface) }
.plain-table:not(.roomy) :global(:is(td, th)) { padding: 4px }
.roomy :global(:is(td, th)) { padding-block: 6px }
