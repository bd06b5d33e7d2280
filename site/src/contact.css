.contact { display: flex; align-items: center; justify-content: space-between; font-size: 0.93em }
.contact > div { display: flex; flex-wrap: wrap; gap: 0.2rem 0.9rem; min-width: 0 }
.contact a { display: inline-flex; align-items: center; gap: 0.35rem; min-width: 0; color: inherit; text-decoration: none; overflow-wrap: anywhere }
.contact a[href]:hover { text-decoration: underline }
