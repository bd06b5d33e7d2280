mark { margin-inline: -0.35rem; padding: 0.1rem 0.35rem; border-radius: 5px; background: var(--ask-wash); color: var(--ask); font-weight: 600 }
.yeses { display: inline-flex; flex-wrap: wrap; gap: 0.3rem }
