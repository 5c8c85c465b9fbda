section { --gap: 0.75rem }
progress, section > button { width: 100% }
.voters { max-height: 15rem; margin: 0; padding: 0; overflow-y: auto; list-style: none }
.voters li { display: grid; grid-template-columns: 1fr 5.5rem; gap: 0.5rem; padding-block: 0.2rem; overflow-wrap: anywhere }
