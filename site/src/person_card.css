.person { display: flex; flex-direction: column; gap: 0.85rem; margin: 0 }
header { display: flex; align-items: center; gap: 0.75rem }
.who { flex: 1; min-width: 0; overflow-wrap: anywhere }
h3 { font-size: 1.15rem; line-height: 1.2 }
.topics { display: flex; flex-wrap: wrap; gap: 0.3rem; list-style: none; margin: 0; padding: 0 }
.topics li { margin: 0 }
