.shelf { display: flex; flex-wrap: wrap; justify-content: center; gap: 0.5rem; outline: none }
.keep, .kept, .earlier { min-height: 2.5rem; border-radius: 2rem }
.keep, .earlier { padding-inline: 0.9rem }
.kept { gap: 0.2rem; padding: 0 0.8rem 0 0.4rem }
.likeness { width: 2rem; height: 2rem }
