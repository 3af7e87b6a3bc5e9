p { margin: 0.5rem 0 0; font-size: 0.78rem; overflow-wrap: anywhere }
label { margin-bottom: 0.4rem }
.size-list :global(.multi-select) { gap: 0.25rem; padding: 0.3rem }
